// The places where a series may change level, before they're judged.

// A level has to last for this many measured revisions.
pub const min_points = 3

// A new level may begin at `cut`. If that's between two plateaus, `noise` is theirs.
pub data Proposal { cut: Size, noise: F64? = none }

// Keeps each proposal that leaves room for a level between it and those that were kept before it.
// Returns them in order.
pub fn keep_apart(best_first: [Proposal]) -> List<Proposal> {
  var taken = Set<Int>(), kept = List<Proposal>()
  for proposal in best_first {
    if is_near(taken, proposal.cut) { continue }
    taken.add(proposal.cut)
    kept.push(proposal)
  }

  kept.sorted_by(proposal => proposal.cut)
}

fn is_near(taken: Set<Int>, position: Int) -> Bool {
  any offset in 1 - min_points..min_points { taken.has(position + offset) }
}
