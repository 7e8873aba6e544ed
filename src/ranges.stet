// Works out which revisions could have caused a shift.
import ./values { Revision }

// What the runs of one measured revision say. A positive weight means that it's bad, that is, that
// it already has the new level. A negative one means that it's good, and zero says nothing.
pub data Evidence { revision: Revision, weight: Int }

// An explanation is ruled out once it fits the evidence worse than the best one by more than this.
pub const margin = 4_000

// The culprit is after `last_good`, and no later than `first_bad`. Both of those were measured.
pub data Range { last_good: Revision, first_bad: Revision } where last_good < first_bad

pub fn Range.has(self, revision: Int) -> Bool { @last_good < revision <= @first_bad }

pub Range is Shown {
  fn text(self) -> Text { "{@last_good + 1}..{@first_bad}" }
}

// `likeliest` is the part of `range` that fits best, which is from one measured revision to the
// next.
pub data Location { range: Range, likeliest: Range }

// Takes the evidence in revision order. Returns none unless it shows that the first revision is
// good and the last one is bad.
pub fn locate(evidence: [Evidence]) -> Location? {
  // If `split` is the position of the first bad revision, its misfit is the weight before it.
  misfits = running_totals(evidence)
  best = misfits.find_min_by(misfit => misfit) else panic("there's always a total of nothing")
  limit = misfits[best] + margin
  earliest = misfits.find_where(misfit => misfit <= limit) else panic("the best is in the limit")
  latest = misfits.find_last_where(misfit => misfit <= limit) else panic("the best is in the limit")
  if earliest == 0 or latest == evidence.size { return none }

  Location { range: span(evidence, earliest, latest), likeliest: span(evidence, best, best) }
}

fn span(evidence: [Evidence], earliest: Size, latest: Size) -> Range {
  Range { last_good: evidence[earliest - 1].revision, first_bad: evidence[latest].revision }
}

// Returns the total weight before each position, including the end.
fn running_totals(evidence: [Evidence]) -> List<Int> {
  var totals: List<Int> = [0]
  for at, item in evidence { totals.push(totals[at] + item.weight) }
  totals
}
