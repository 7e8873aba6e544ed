// Works out which revisions could have caused a shift.
import ./values { Revision, Span, all_revisions }

// What the runs of one measured revision say. A positive weight means that they lean toward the new
// level, a negative one toward the old, and zero says nothing. But the revision is only bad or good
// if it's at the level that it leans toward. Otherwise there may be a culprit on each side of it.
pub data Evidence { revision: Revision, weight: Int, is_at_level: Bool }

// An explanation is ruled out once it fits the evidence worse than the best one by more than this.
pub const margin = 4_000

// How much a revision counts for. With enough runs it can end a range by itself. But its runs may
// all share one bad day, so no number of them can overrule a revision that leans the other way.
fn Evidence.say(self) -> Int { @weight.clamp(-margin - 1, margin + 1) }

// The culprit is after `last_good`, and no later than `first_bad`. Both of those were measured.
pub data Range { last_good: Revision, first_bad: Revision } where last_good < first_bad

pub fn Range.has(self, revision: Int) -> Bool { @last_good < revision <= @first_bad }

// Whether the culprit could be one of the span's revisions.
pub fn Range.overlaps(self, span: Span) -> Bool {
  claim result == any revision in span.first..=span.last { @has(revision) }
  claim if span == all_revisions { result }

  @last_good < span.last and span.first <= @first_bad
}

pub Range is Shown {
  fn text(self) -> Text { "{@last_good + 1}..{@first_bad}" }
}

// `likeliest` is the part of `range` that fits best, which is from one measured revision to the
// next.
pub data Location { range: Range, likeliest: Range }

// Takes the evidence in revision order. Returns none unless it shows that the shift is after the
// first revision, and no later than the last.
pub fn locate(evidence: [Evidence]) -> Location? {
  // A range never stops inside an untested gap: it lies between measurements that lean each way.
  // Each end is at its level, unless nothing further out leans its way.
  claim if result is some(location) {
    any start, good in evidence {
      good.revision == location.range.last_good
        and good.weight < 0
        and (good.is_at_level or every at in 0..start { evidence[at].weight >= 0 })
    }
  }

  claim if result is some(location) {
    any end, bad in evidence {
      bad.revision == location.range.first_bad
        and bad.weight > 0
        and (bad.is_at_level or every at in end + 1..evidence.size { evidence[at].weight <= 0 })
    }
  }

  // **Ranges.** It has every revision between the last good measurement and the first bad one.
  claim if result is some(location) and is_in_order(evidence) {
    if evidence.last_where(item => item.is_at_level and item.weight < 0) is some(good) {
      location.range.last_good <= good.revision
    }
  }

  claim if result is some(location) and is_in_order(evidence) {
    if evidence.first_where(item => item.is_at_level and item.weight > 0) is some(bad) {
      bad.revision <= location.range.first_bad
    }
  }

  // It also has every gap at which the runs change the way that they lean.
  claim if result is some(location) and is_in_order(evidence) {
    every split in 1..evidence.size {
      if divides_leanings(evidence, split) {
        location.range.last_good <= evidence[split - 1].revision
          and evidence[split].revision <= location.range.first_bad
      }
    }
  }

  // **One odd revision.** Whatever it weighs, it can't draw the range away from such a gap.
  claim if result is some(location) and is_in_order(evidence) {
    every split in 1..evidence.size, odd in 0..evidence.size {
      if divides_all_but(evidence, split, odd) {
        location.range.last_good <= evidence[split - 1].revision
          and evidence[split].revision <= location.range.first_bad
      }
    }
  }

  // If `split` is the position of the first bad revision, its misfit is the weight before it.
  misfits = running_totals(evidence.map(item => item.say()))
  best = misfits.find_min_by(misfit => misfit) else panic("there's always a total of nothing")
  limit = misfits[best] + margin
  earliest = misfits.find_where(misfit => misfit <= limit) else panic("the best is in the limit")
  latest = misfits.find_last_where(misfit => misfit <= limit) else panic("the best is in the limit")
  if earliest == 0 or latest == evidence.size { return none }

  (start, end) = widen(evidence, earliest - 1, latest)
  Location {
    range: range_between(evidence, start, end),
    likeliest: range_between(evidence, best - 1, best),
  }
}

// Moves the positions of a range's ends outward, until the good or bad revisions outweigh the
// margin by themselves. A side that has too few is taken whole, since that's no reason to hide the
// step.
fn widen(evidence: [Evidence], inner_start: Size, inner_end: Size) -> (Size, Size) {
  require inner_start < inner_end < evidence.size
  require evidence[inner_start].weight < 0 and evidence[inner_end].weight > 0
  claim result.0 <= inner_start and inner_end <= result.1 < evidence.size
  claim evidence[result.0].weight < 0 and evidence[result.1].weight > 0
  claim evidence[result.0].is_at_level or every at in 0..result.0 { evidence[at].weight >= 0 }
  claim evidence[result.1].is_at_level
    or every at in result.1 + 1..evidence.size { evidence[at].weight <= 0 }

  misfits = running_totals(evidence.map(item => if item.is_at_level { item.say() } else { 0 }))
  limit = (misfits.min() else panic("there's always a total of nothing")) + margin

  var start = inner_start, end = inner_end
  for at in reverse 0..inner_start + 1 {
    if evidence[at].weight >= 0 { continue }
    start = at
    if evidence[at].is_at_level and misfits[at] > limit { break }
  }

  for at in inner_end..evidence.size {
    invariant every passed in end + 1..at { evidence[passed].weight <= 0 }

    if evidence[at].weight <= 0 { continue }
    end = at
    if evidence[at].is_at_level and misfits[at + 1] > limit { break }
  }

  (start, end)
}

fn range_between(evidence: [Evidence], start: Size, end: Size) -> Range {
  Range { last_good: evidence[start].revision, first_bad: evidence[end].revision }
}

// Returns the total weight before each position, including the end.
fn running_totals(weights: [Int]) -> List<Int> {
  claim result.size == weights.size + 1
  claim every at in 0..weights.size { result[at + 1] == result[at] + weights[at] }

  var totals: List<Int> = [0]
  for at, weight in weights { totals.push(totals[at] + weight) }
  totals
}

spec fn is_in_order(evidence: [Evidence]) -> Bool {
  every j in 0..evidence.size {
    every i in 0..j { evidence[i].revision < evidence[j].revision }
  }
}

// Nothing before `split` leans toward the new level, and nothing from there on toward the old.
spec fn divides_leanings(evidence: [Evidence], split: Int) -> Bool {
  every at, item in evidence {
    if at < split { item.weight <= 0 } else { item.weight >= 0 }
  }
}

// Each revision before `split` leans toward the old level, and each from there on toward the new,
// but for one that isn't beside the split.
pub spec fn divides_all_but(evidence: [Evidence], split: Int, odd: Int) -> Bool {
  odd != split - 1 and odd != split and every at, item in evidence {
    at == odd or if at < split { item.weight < 0 } else { item.weight > 0 }
  }
}
