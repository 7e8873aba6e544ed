// The places where a series may change level, before they're judged.

// A level has to last for this many measured revisions.
pub const min_points = 3

// A level may end at `cut`, and the next begin at `resume`. The points between are the changeover.
pub data Proposal {
  cut: Size,
  resume: Size,
  plateau_noise: F64? = none,      // The noise of the plateaus on each side, if there are two.
  has_middle_level: Bool = false,  // Part of the changeover may be a level of its own.
} where cut <= resume

// Keeps each proposal that leaves room for a level between it and those that were kept before it.
// Returns them in order.
pub fn keep_apart(best_first: [Proposal]) -> List<Proposal> {
  var taken = Set<Int>(), kept = List<Proposal>()
  for proposal in best_first {
    if any position in proposal.cut..=proposal.resume { is_near(taken, position) } { continue }
    for position in proposal.cut..=proposal.resume { taken.add(position) }
    kept.push(proposal)
  }

  kept.sorted_by(proposal => proposal.cut)
}

fn is_near(taken: Set<Int>, position: Int) -> Bool {
  any offset in 1 - min_points..min_points { taken.has(position + offset) }
}
