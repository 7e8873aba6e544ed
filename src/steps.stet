// Finds the steps in a series: its lasting shifts, each with the revisions that could have caused
// it.
part proofs/steps

import ./levels { Level }
import ./ranges { Evidence, Range, margin }
import ./series { Point, hold_level, is_corroborated, stray_count }
import ./shifts { Shift }
import ./suggestions { Suggestion }
import ./values { Nanos, Revision }

// The weight of a run that's e times as likely at one level as at the other. With `margin`, this
// rules out an explanation that's about 50 times less likely than the best.
const unit_weight = 1_000.0

pub data Step {
  before: Nanos,
  after: Nanos,
  range: Range,
  measured: List<Revision>,  // The revisions in the range that have a run.
  next: Suggestion?,
}

pub type Direction = slower | faster

pub fn Step.direction(self) -> Direction {
  if @after > @before { :slower } else { :faster }
}

// How many times slower the slower level is.
pub fn Step.size(self) -> F64 { F64(max(@before, @after)) / F64(min(@before, @after)) }

// Whether this step's benchmark should follow a suggestion, which may be another's. A revision
// that's untested for one benchmark can already be measured for the next.
pub fn Step.can_follow(self, suggestion: Suggestion) -> Bool {
  revision = suggestion.revision()
  @next is not none
    and @range.has(revision)
    and @measured.has(revision) == (suggestion is :rerun(_))
}

// Takes the points in revision order, and returns the steps in that order.
pub fn find(points: [Point]) -> List<Step> {
  // **Outliers.** Each level is held by at least three revisions on its own side, in any noise.
  claim every step in result {
    any shift: Shift {
      step.before == shift.before and step.after == shift.after and shift.is_held_by(points)
    }
  }

  // So neither level rests on one revision's runs.
  claim every step in result {
    is_corroborated(points, step.before) and is_corroborated(points, step.after)
  }

  // Nor can one revision carry a level outside the band that most runs of each other revision are
  // in.
  claim every step in result {
    every low: Int, high: Int {
      if stray_count(points, low, high) <= 1 {
        low <= step.before <= high and low <= step.after <= high
      }
    }
  }

  // If that band is under 2% wide, there's no step, however noisy the rest of the runs are.
  claim every low: Int, high: Int {
    if stray_count(points, low, high) <= 1 and 100 * high < 102 * low { result.is_empty() }
  }

  claim every step in result {
    if step.next is some(next) { step.range.has(next.revision()) }
  }

  var steps = List<Step>()
  for shift in shifts.find(points) {
    nearby = points[shift.start..shift.end]
    location = ranges.locate(weigh(nearby, shift)) else continue
    next = suggestions.suggest(nearby, location)
    range = location.range
    measured = nearby.map(point => point.revision).filter(revision => range.has(revision))
    proof held_levels_are_shared(points, shift)
    steps.push(Step { before: shift.before, after: shift.after, range, measured, next })
  }

  prove every step in steps {
    100 * max(step.before, step.after) >= 102 * min(step.before, step.after)
  }

  prove every low: Int, high: Int {
    if stray_count(points, low, high) <= 1 and not steps.is_empty() {
      low <= steps[0].before <= high and low <= steps[0].after <= high
    }
  }

  steps
}

fn weigh(points: [Point], shift: Shift) -> List<Evidence> {
  // The noise is that of a median, so the runs of a usual revision share one median's weight.
  usual_run_count = points.map(point => point.timings.size).sorted()[points.size / 2]
  clarity = (shift.height() / shift.noise).powi(2) / 2.0

  // No run weighs more than the margin, so one outlier can't rule out the true culprit.
  full_weight = min(unit_weight * clarity / F64(usual_run_count), F64(margin))

  cut = shift.cut - shift.start
  old_level = Level(shift, shift.before, points[..cut])
  new_level = Level(shift, shift.after, points[cut..])
  points.map(point => {
    weight = point.timings.sum(nanos => run_weight(nanos, shift, full_weight))
    nearer = if weight < 0 { old_level } else { new_level }
    Evidence { revision: point.revision, weight, is_at_level: nearer.has(point) }
  })
}

// A run has its full weight at or beyond either level, and none halfway between them.
fn run_weight(nanos: Nanos, shift: Shift, full_weight: F64) -> Int {
  progress = (F64(nanos) / F64(shift.before)).ln() / shift.height()
  lean = (2.0 * progress - 1.0).clamp(-1.0, 1.0)
  (lean * full_weight).round().to_int(-margin, margin) else panic("the levels differ")
}
