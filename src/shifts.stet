// Decides which of the proposed changes in a series are lasting shifts in its medians.
part proofs/shifts

import ./changeovers
import ./cuts
import ./noise
import ./plateaus
import ./profile { Profile, medians_hold }
import ./proposals { Proposal, min_points }
import ./series { Point, hold_level }
import ./values { Nanos }

const min_percent = 2

// The rest are tuned. This is how many standard errors apart the levels must be. It's high because
// every revision of every benchmark is a chance for a false alarm.
const min_standard_errors = 4.0

// Noise that was measured on a few points may well be too low, so it's raised by this share over
// their number. The shortest series need no more than the cap, since they have so few places for a
// false alarm.
const few_points_allowance = 7.0
const max_allowance = 2.0 / 3.0

// How much better than a slope a step has to fit, in standard deviations of the noise.
const min_abruptness = 3.0

// A point that's more than this many standard deviations from a level doesn't fit it.
const max_fit_deviations = 2.0

// The points in `start..cut` are at the level `before`, and those in `resume..end` are at `after`.
// Any between them are a changeover, which has no say in either level.
pub data Shift {
  start: Size,
  cut: Size,
  resume: Size,
  end: Size,
  before: Nanos,
  after: Nanos,
  noise: F64,               // What its height has to stand out from.
  typical_noise: F64,       // How far a point at either level usually is from it.
  drift_height: F64 = 0.0,  // How much of its height a drift explains, if one cut a side short.
} where start < cut <= resume < end and before != after

// Each level is held by the revisions on its own side of the change.
pub spec fn Shift.is_held_by(self, points: [Point]) -> Bool {
  @end <= points.size
    and hold_level(points[@start..@cut], @before, @after)
    and hold_level(points[@resume..@end], @after, @before)
}

pub fn find(points: [Point]) -> List<Shift> {
  claim every shift in result { shift.is_held_by(points) }

  claim every shift in result {
    100 * max(shift.before, shift.after) >= 102 * min(shift.before, shift.after)
  }

  if points.size < 2 * min_points { return [] }

  measured = Profile(points)
  between_plateaus = plateaus.propose(points, measured.logs, measured.typical_noise)
  proposed = changeovers.whole_at_first(between_plateaus)
    + cuts.propose(measured.logs, measured.typical_noise)
  shifts = judge(measured, proposed, points)

  whole = changeovers.whole_after_all(between_plateaus, shifts, measured.logs)
  if whole.is_empty() { shifts } else { judge(measured, whole + proposed, points) }
}

// Returns the lasting shifts among the proposals, in order.
fn judge(measured: Profile, best_first: [Proposal], points: [Point]) -> List<Shift> {
  proved require measured.medians == points.map(point => point.median())
  claim every shift in result {
    shift.is_held_by(points) and differ_enough(shift.before, shift.after)
  }

  proposed = proposals.keep_apart(best_first)
  var accepted = List<Proposal>()
  for index, proposal in proposed {
    next = proposed.get(index + 1)?.cut else points.size
    shift = measured.shift_at(accepted.last()?.resume else 0, proposal, next) else continue
    if shift.is_clear_of_noise(measured.logs) and shift.is_abrupt(measured.logs) {
      accepted.push(proposal)
    }
  }

  // Measure them again, since a level goes on past a proposal that was rejected.
  var shifts = List<Shift>()
  for index, proposal in accepted {
    previous = accepted.get(index - 1)?.resume else 0
    next = accepted.get(index + 1)?.cut else points.size
    shift = measured.shift_at(previous, proposal, next) else continue
    proof runs_back_medians(
      points[shift.start..shift.cut],
      measured.medians[shift.start..shift.cut],
      shift.before,
      shift.after,
    )
    proof runs_back_medians(
      points[shift.resume..shift.end],
      measured.medians[shift.resume..shift.end],
      shift.after,
      shift.before,
    )
    shifts.push(shift)
  }

  shifts
}

pub fn differ_enough(a: Nanos, b: Nanos) -> Bool {
  100 * max(a, b) >= (100 + min_percent) * min(a, b)
}

pub fn height(before: Nanos, after: Nanos) -> F64 { (F64(after) / F64(before)).ln() }

// The distance between the levels' logarithms, which is positive for a slowdown.
pub fn Shift.height(self) -> F64 { height(@before, @after) }

// This compares means, since the median of a benchmark with two speeds jumps from one to the other
// on a single point.
fn Shift.is_clear_of_noise(self, logs: [F64]) -> Bool {
  gap = @mean_without_outliers(logs[@resume..@end])
    - @mean_without_outliers(logs[@start..@cut])
    - @drift_height
  standard_error = @noise * (1.0 / F64(@cut - @start) + 1.0 / F64(@end - @resume)).sqrt()
  allowance = 1.0 + min(few_points_allowance / F64(noise.around(logs, @cut).size), max_allowance)
  (if @after > @before { gap } else { -gap }) >= min_standard_errors * allowance * standard_error
}

// A point that's far outside both levels counts as if it were just outside.
fn Shift.mean_without_outliers(self, logs: [F64]) -> F64 {
  low = F64(min(@before, @after)).ln() - max_fit_deviations * @noise
  high = F64(max(@before, @after)).ln() + max_fit_deviations * @noise
  logs.sum(log => log.clamp(low, high)) / F64(logs.size)
}

// A slow drift also ends up at another level, but no one revision is to blame for it. So a step
// has to fit the points clearly better than a slope through the center of both sides does.
fn Shift.is_abrupt(self, logs: [F64]) -> Bool {
  old_level = F64(@before).ln()
  old_center = F64(@start + @cut - 1) / 2.0
  new_center = F64(@resume + @end - 1) / 2.0
  slope = @height() / (new_center - old_center)

  var step_error = 0.0, slope_error = 0.0
  for at in @start..@end {
    rise = logs[at] - old_level
    (off_old, off_new) = (rise.abs(), (rise - @height()).abs())
    off_step = if at < @cut {
      off_old
    } else if at >= @resume {
      off_new
    } else {
      min(off_old, off_new)
    }

    // A changeover's points only count where they fit one of the levels.
    if @cut <= at < @resume and off_step > max_fit_deviations * @noise { continue }
    step_error += off_step
    slope_error += (rise - slope * (F64(at) - old_center)).abs()
  }

  step_error + min_abruptness * @noise < slope_error
}
