// Finds the steps in a series: its lasting shifts, each with the revisions that could have caused
// it.
part proofs/steps

import ./evidence { is_bad, is_fair, is_good, leans_toward }
import ./marks { Skips, no_skips }
import ./ranges { Evidence, Location, Range }
import ./series { Point, hold_level, off_band_count }
import ./shifts { Shift }
import ./strays
import ./suggestions { Suggestion }
import ./values { Nanos, Revision }

pub data Step {
  before: Nanos,
  after: Nanos,
  range: Range,
  measured: List<Revision>,  // The revisions in the range that have a run.
  next: Suggestion?,
  is_blocked: Bool = false,  // It has no suggestion, but would have one without the marks.
}

pub type Direction = slower | faster

pub fn Step.direction(self) -> Direction {
  if @after > @before { :slower } else { :faster }
}

// How many times slower the slower level is.
pub fn Step.size(self) -> F64 { F64(max(@before, @after)) / F64(min(@before, @after)) }

// Whether this step's benchmark should follow a suggestion, which may be another's. A revision
// that's untested for one benchmark can already be measured for the next.
pub fn Step.can_follow(self, suggestion: Suggestion) -> Bool {
  revision = suggestion.revision()
  @next is not none
    and @range.has(revision)
    and @measured.has(revision) == (suggestion is :rerun(_))
}

// Takes the points in revision order, and returns the steps in that order.
//
// A stray has no say in which steps there are, or in their levels or ranges. But its revision has
// been tested, so the suggestions go by every run. Only they depend on what's skipped.
pub fn find(points: [Point], skips: Skips = no_skips()) -> List<Step> {
  proved require series.is_in_order(points)
  spec kept = strays.leave_out(points)

  // What's listed depends only on the runs that are kept, and not on what's skipped.
  claim outlines(result)
    == search(kept).map(found => (found.shift.before, found.shift.after, found.location.range))

  // **Outliers and ranges.** In any noise, each level is held by at least three revisions on its
  // own side, and the range reaches from one level to the other.
  claim every step in result {
    any shift: Shift {
      step.before == shift.before
        and step.after == shift.after
        and runs_bear_out(shift, step.range, kept)
    }
  }

  // So neither level rests on one revision. If every other has most of its runs in a band, both
  // levels are in it too.
  claim every step in result {
    every low: Int, high: Int {
      if off_band_count(kept, low, high) <= 1 {
        low <= step.before <= high and low <= step.after <= high
      }
    }
  }

  // If that band is under 2% wide, there's no step, however noisy the rest of the runs are.
  claim every low: Int, high: Int {
    if off_band_count(kept, low, high) <= 1 and 100 * high < 102 * low { result.is_empty() }
  }

  // That's so with the strays counted too, so leaving them out can't make a step in a steady
  // series.
  claim every low: Int, high: Int {
    if points.count(point => not point.is_mostly_in(low, high)) <= 1 and 100 * high < 102 * low {
      result.is_empty()
    }
  } by {
    strays.narrow_band_carries_over(kept, points, low, high)
  }

  // A range never stops inside an untested gap.
  claim every step in result {
    stops_at_leaning_runs(step.range, step.before, step.after, kept)
  }

  claim every step in result {
    if step.next is some(next) { step.range.has(next.revision()) }
  }

  // **Suggestions.** These go by the whole series, and not just the revisions around the step.
  claim every step in result {
    step.is_advised_by(revision => series.is_measured(points, revision), skips)
  }

  search(strays.leave_out(points)).map(found => advise(found, points, skips))
}

// **Strays.** If a series has no other stray, with this run or without it, then it has the same
// steps either way, with the same levels and ranges.
pub proof fn one_stray_has_no_say(points: [Point], fewer: [Point], at: Size, run: Size) {
  require series.is_in_order(points), series.is_in_order(fewer)
  require strays.lacks_run(fewer, points, at, run)
  require strays.is_only_stray(points, at, run), strays.has_no_stray(fewer)
  claim if find(points) returns with_it and find(fewer) returns without_it {
    outlines(with_it) == outlines(without_it)
  }

  // The search is given the same runs either way.
  prove strays.leave_out(points) == strays.leave_out(fewer)
}

// **Marks.** Whatever is skipped, a series has the same steps, with the same levels and ranges.
pub proof fn skipping_hides_nothing(points: [Point], skips: Skips) {
  require series.is_in_order(points)
  claim if find(points, skips) returns marked and find(points) returns unmarked {
    outlines(marked) == outlines(unmarked)
  }
}

// A step, before anything is suggested for it.
data Finding { shift: Shift, location: Location }

fn search(points: [Point]) -> List<Finding> {
  proved require series.is_in_order(points)
  claim every found in result {
    runs_bear_out(found.shift, found.location.range, points)
      and stops_at_leaning_runs(found.location.range, found.shift.before, found.shift.after, points)
  }

  claim every found in result {
    is_in_shared_bands(points, found.shift.before)
      and is_in_shared_bands(points, found.shift.after)
      and shifts.differ_enough(found.shift.before, found.shift.after)
  }

  var findings = List<Finding>()
  for shift in shifts.find(points) {
    found = locate(points, shift) else continue
    proof held_levels_are_in_bands(points, shift)
    findings.push(found)
  }

  findings
}

fn locate(points: [Point], shift: Shift) -> Finding? {
  proved require series.is_in_order(points), shift.is_held_by(points)
  claim if result is some(found) {
    identical(found.shift, shift)
      and runs_bear_out(shift, found.location.range, points)
      and stops_at_leaning_runs(found.location.range, shift.before, shift.after, points)
  }

  nearby = points[shift.start..shift.end]
  weighed = evidence.weigh(nearby, shift)
  location = try ranges.locate(weighed)
  proof ends_are_good_and_bad(location.range, weighed, shift, nearby)
  prove every split in 1..nearby.size, odd in 0..nearby.size {
    if changes_cleanly_at(nearby, shift, split, odd) { ranges.divides_all_but(weighed, split, odd) }
  }

  Finding { shift, location }
}

fn advise(found: Finding, points: [Point], skips: Skips) -> Step {
  proved require series.is_in_order(points)
  proved require series.is_measured(points, found.location.range.last_good)
  proved require series.is_measured(points, found.location.range.first_bad)
  claim result.before == found.shift.before
    and result.after == found.shift.after
    and result.range == found.location.range
  claim result.is_advised_by(revision => series.is_measured(points, revision), skips)

  range = found.location.range
  start = series.position(points, range.last_good)
  end = series.position(points, range.first_bad) + 1
  nearby = points[start..end]

  measured = nearby.map(point => point.revision).filter(revision => range.has(revision))
  next = suggestions.suggest(nearby, found.location, skips)
  is_blocked = next is none and suggestions.suggest(nearby, found.location, no_skips()) is not none
  prove every revision in range.last_good + 1..=range.first_bad {
    measured.has(revision) == series.is_measured(nearby, revision)
  }

  prove every revision in range.last_good + 1..=range.first_bad {
    series.is_measured(nearby, revision) or skips.covers(revision) or next is some(:untested(_))
  } by {
    is_measured_or_in_a_gap(nearby, revision)
  }

  Step { before: found.shift.before, after: found.shift.after, range, measured, next, is_blocked }
}

// ## Terms for claims

// What's listed of each step, which is all but its advice.
spec fn outlines(steps: [Step]) -> [(Nanos, Nanos, Range)] {
  steps.map(step => (step.before, step.after, step.range))
}

// The suggestion is in the range, and isn't skipped. It's called untested just when the range has
// an untested revision that isn't skipped, and then it is one. A range with any untested revision
// isn't settled.
pub spec fn Step.is_advised_by(self, has_run: fn(Int) -> Bool, skips: Skips) -> Bool {
  (every revision in @range.last_good + 1..=@range.first_bad {
    @measured.has(revision) == has_run(revision)
      and (has_run(revision) or skips.covers(revision) or @next is some(:untested(_)))
      and (has_run(revision) or @next is not none or @is_blocked)
  })
    and match @next {
      some(:untested(revision)) =>
        @range.has(revision) and not has_run(revision) and skips.allows(revision)
      some(:rerun(revision)) => @range.has(revision) and skips.allows(revision)
      none => true
    }
}

// The range starts just after a revision with a run that leans toward the old level, and ends at
// one with a run that leans toward the new. That's less than being good or bad, but it has no
// exception.
spec fn stops_at_leaning_runs(range: Range, before: Int, after: Int, points: [Point]) -> Bool {
  (any good in points {
    good.revision == range.last_good
      and good.timings.any(nanos => leans_toward(nanos, before, after))
  })
    and (any bad in points {
      bad.revision == range.first_bad
        and bad.timings.any(nanos => leans_toward(nanos, after, before))
    })
}

// The shift's levels are held, and the range is right for them in three ways: where it may stop,
// what it must have in any case, and what it must have around a clean change.
spec fn runs_bear_out(shift: Shift, range: Range, points: [Point]) -> Bool {
  shift.is_held_by(points)
    and stops_at_good_and_bad(range, shift, points[shift.start..shift.end])
    and covers_good_to_bad(range, shift, points[shift.start..shift.end])
    and covers_clean_change(range, shift, points[shift.start..shift.end])
}

// The range starts just after a good revision, and ends at a bad one. The exception is a side that
// it reaches across, where no revision further out has all of its runs leaning that way.
spec fn stops_at_good_and_bad(range: Range, shift: Shift, nearby: [Point]) -> Bool {
  opaque
  (any start, good in nearby {
    good.revision == range.last_good
      and (is_good(good, shift, nearby)
        or every at in 0..start { not all_lean_toward(nearby[at], shift.before, shift.after) })
  })
    and (any end, bad in nearby {
      bad.revision == range.first_bad
        and (is_bad(bad, shift, nearby) or every at in end + 1..nearby.size {
          not all_lean_toward(nearby[at], shift.after, shift.before)
        })
    })
}

// The range has every revision from the last that's at the old level to the first that's at the
// new.
spec fn covers_good_to_bad(range: Range, shift: Shift, nearby: [Point]) -> Bool {
  opaque
  (every good in nearby {
    if all_lean_toward(good, shift.before, shift.after)
        and (every later in nearby {
          later.revision <= good.revision or not is_good(later, shift, nearby)
        }) {
      range.last_good <= good.revision
    }
  })
    and (every bad in nearby {
      if all_lean_toward(bad, shift.after, shift.before)
          and (every earlier in nearby {
            earlier.revision >= bad.revision or not is_bad(earlier, shift, nearby)
          }) {
        bad.revision <= range.first_bad
      }
    })
}

// If the runs all lean toward the old level up to a gap, and toward the new one after it, the range
// has that gap. That's so whatever runs one revision has, unless it's beside the gap.
spec fn covers_clean_change(range: Range, shift: Shift, nearby: [Point]) -> Bool {
  opaque
  every split in 1..nearby.size, odd in 0..nearby.size {
    if changes_cleanly_at(nearby, shift, split, odd) {
      range.last_good <= nearby[split - 1].revision and nearby[split].revision <= range.first_bad
    }
  }
}

spec fn changes_cleanly_at(nearby: [Point], shift: Shift, split: Int, odd: Int) -> Bool {
  odd != split - 1 and odd != split and every at, point in nearby {
    at == odd
      or if at < split {
        all_lean_toward(point, shift.before, shift.after)
      } else {
        all_lean_toward(point, shift.after, shift.before)
      }
  }
}

spec fn all_lean_toward(point: Point, level: Int, other_level: Int) -> Bool {
  point.timings.all(nanos => leans_toward(nanos, level, other_level))
}
