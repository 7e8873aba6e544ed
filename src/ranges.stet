// Works out which revisions could have caused a shift.
import ./values { Revision }

// What the runs of one measured revision say. A positive weight means that it's bad, that is, that
// it already has the new level. A negative one means that it's good, and zero says nothing.
pub data Evidence { revision: Revision, weight: Int }

// An explanation is ruled out once it fits the evidence worse than the best one by more than this.
pub const margin = 4_000

// The culprit is after `last_good`, and no later than `first_bad`. Both of those were measured.
pub data Range { last_good: Revision, first_bad: Revision } where last_good < first_bad

pub fn Range.has(self, revision: Int) -> Bool { @last_good < revision <= @first_bad }

pub Range is Shown {
  fn text(self) -> Text { "{@last_good + 1}..{@first_bad}" }
}

// `likeliest` is the part of `range` that fits best, which is from one measured revision to the
// next.
pub data Location { range: Range, likeliest: Range }

// Takes the evidence in revision order. Returns none unless it shows that the first revision is
// good and the last one is bad.
pub fn locate(evidence: [Evidence]) -> Location? {
  // A range never stops inside an untested gap: it lies between a good measurement and a bad one.
  claim if result is some(location) {
    (any good in evidence {
      good.revision == location.range.last_good and good.weight < 0
    }) and (any bad in evidence { bad.revision == location.range.first_bad and bad.weight > 0 })
  }

  // **Ranges.** It has every revision between the last good measurement and the first bad one.
  claim if result is some(location) and is_in_order(evidence) {
    every split in 1..evidence.size {
      if divides_good_from_bad(evidence, split) {
        location.range.last_good <= evidence[split - 1].revision
          and evidence[split].revision <= location.range.first_bad
      }
    }
  }

  // If `split` is the position of the first bad revision, its misfit is the weight before it.
  misfits = running_totals(evidence)
  best = misfits.find_min_by(misfit => misfit) else panic("there's always a total of nothing")
  limit = misfits[best] + margin
  earliest = misfits.find_where(misfit => misfit <= limit) else panic("the best is in the limit")
  latest = misfits.find_last_where(misfit => misfit <= limit) else panic("the best is in the limit")
  if earliest == 0 or latest == evidence.size { return none }

  Location { range: span(evidence, earliest, latest), likeliest: span(evidence, best, best) }
}

fn span(evidence: [Evidence], earliest: Size, latest: Size) -> Range {
  Range { last_good: evidence[earliest - 1].revision, first_bad: evidence[latest].revision }
}

// Returns the total weight before each position, including the end.
fn running_totals(evidence: [Evidence]) -> List<Int> {
  claim result.size == evidence.size + 1
  claim every at in 0..evidence.size { result[at + 1] == result[at] + evidence[at].weight }

  var totals: List<Int> = [0]
  for at, item in evidence { totals.push(totals[at] + item.weight) }
  totals
}

spec fn is_in_order(evidence: [Evidence]) -> Bool {
  every j in 0..evidence.size {
    every i in 0..j { evidence[i].revision < evidence[j].revision }
  }
}

// Nothing before `split` is bad, and nothing from there on is good.
spec fn divides_good_from_bad(evidence: [Evidence], split: Int) -> Bool {
  every at, item in evidence {
    if at < split { item.weight <= 0 } else { item.weight >= 0 }
  }
}
