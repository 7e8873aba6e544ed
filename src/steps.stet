// Finds the steps in a series: its lasting shifts, each with the revisions that could have caused
// it.
part proofs/steps

import ./ranges { Range }
import ./series { Point, hold_level, is_corroborated, stray_count }
import ./shifts { Shift }
import ./suggestions { Suggestion }
import ./values { Nanos, Revision }
import ./evidence

pub data Step {
  before: Nanos,
  after: Nanos,
  range: Range,
  measured: List<Revision>,  // The revisions in the range that have a run.
  next: Suggestion?,
}

pub type Direction = slower | faster

pub fn Step.direction(self) -> Direction {
  if @after > @before { :slower } else { :faster }
}

// How many times slower the slower level is.
pub fn Step.size(self) -> F64 { F64(max(@before, @after)) / F64(min(@before, @after)) }

// Whether this step's benchmark should follow a suggestion, which may be another's. A revision
// that's untested for one benchmark can already be measured for the next.
pub fn Step.can_follow(self, suggestion: Suggestion) -> Bool {
  revision = suggestion.revision()
  @next is not none
    and @range.has(revision)
    and @measured.has(revision) == (suggestion is :rerun(_))
}

// Takes the points in revision order, and returns the steps in that order.
pub fn find(points: [Point]) -> List<Step> {
  // **Outliers.** Each level is held by at least three revisions on its own side, in any noise.
  claim every step in result {
    any shift: Shift {
      step.before == shift.before and step.after == shift.after and shift.is_held_by(points)
    }
  }

  // So neither level rests on one revision's runs.
  claim every step in result {
    is_corroborated(points, step.before) and is_corroborated(points, step.after)
  }

  // Nor can one revision carry a level outside the band that most runs of each other revision are
  // in.
  claim every step in result {
    every low: Int, high: Int {
      if stray_count(points, low, high) <= 1 {
        low <= step.before <= high and low <= step.after <= high
      }
    }
  }

  // If that band is under 2% wide, there's no step, however noisy the rest of the runs are.
  claim every low: Int, high: Int {
    if stray_count(points, low, high) <= 1 and 100 * high < 102 * low { result.is_empty() }
  }

  claim every step in result {
    if step.next is some(next) { step.range.has(next.revision()) }
  }

  var steps = List<Step>()
  for shift in shifts.find(points) {
    nearby = points[shift.start..shift.end]
    location = ranges.locate(evidence.weigh(nearby, shift)) else continue
    next = suggestions.suggest(nearby, location)
    range = location.range
    measured = nearby.map(point => point.revision).filter(revision => range.has(revision))
    proof held_levels_are_shared(points, shift)
    steps.push(Step { before: shift.before, after: shift.after, range, measured, next })
  }

  prove every step in steps {
    100 * max(step.before, step.after) >= 102 * min(step.before, step.after)
  }

  prove every low: Int, high: Int {
    if stray_count(points, low, high) <= 1 and not steps.is_empty() {
      low <= steps[0].before <= high and low <= steps[0].after <= high
    }
  }

  steps
}
