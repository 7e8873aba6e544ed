// Decides which of the proposed cuts in a series are lasting shifts in its medians.
part proofs/shifts

import ./changeovers
import ./cuts
import ./drift
import ./noise
import ./plateaus
import ./proposals { Proposal, min_points }
import ./series { Point, hold_level, median }
import ./values { Nanos }

const max_points = 64  // A level is taken from this many at most, the nearest to the cut.
const min_percent = 2

// How many standard errors apart the levels must be. It's high because every revision of every
// benchmark is a chance for a false alarm.
const min_standard_errors = 4.0

// How much better than a slope a step has to fit, in standard deviations of the noise.
const min_abruptness = 3.0

// The points in `start..cut` are at the level `before`, and those in `resume..end` are at `after`.
// Any between them are a changeover, which has no say in either level.
pub data Shift {
  start: Size,
  cut: Size,
  resume: Size,
  end: Size,
  before: Nanos,
  after: Nanos,
  noise: F64,
  typical_noise: F64,       // Unlike `noise`, this isn't raised by a changeover's few large jumps.
  drift_height: F64 = 0.0,  // How much of its height a drift explains, if one cut a side short.
} where start < cut <= resume < end and before != after

// A series' medians, their logarithms, and the noise over all of them.
data Profile { medians: List<Nanos>, logs: List<F64>, typical_noise: F64, cautious_noise: F64 }

// Each level is held by the revisions on its own side of the cut.
pub spec fn Shift.is_held_by(self, points: [Point]) -> Bool {
  @end <= points.size
    and hold_level(points[@start..@cut], @before, @after)
    and hold_level(points[@resume..@end], @after, @before)
}

pub fn find(points: [Point]) -> List<Shift> {
  claim every shift in result { shift.is_held_by(points) }

  claim every shift in result {
    100 * max(shift.before, shift.after) >= 102 * min(shift.before, shift.after)
  }

  if points.size < 2 * min_points { return [] }
  medians = points.map(point => point.median())
  logs = medians.map(nanos => F64(nanos).ln())
  profile = Profile {
    medians,
    logs,
    typical_noise: noise.typical(logs),
    cautious_noise: noise.cautious(logs),
  }

  between_plateaus = plateaus.propose(points, profile.logs, profile.typical_noise)
  proposed =
    changeovers.whole_at_first(between_plateaus) + cuts.propose(profile.logs, profile.typical_noise)
  shifts = profile.judge(proposed, points)

  whole = changeovers.whole_after_all(between_plateaus, shifts, profile.logs)
  if whole.is_empty() { shifts } else { profile.judge(whole + proposed, points) }
}

// Returns the lasting shifts among the proposals, in order.
fn Profile.judge(self, best_first: [Proposal], points: [Point]) -> List<Shift> {
  proved require @medians == points.map(point => point.median())
  claim every shift in result {
    shift.is_held_by(points) and differ_enough(shift.before, shift.after)
  }

  proposed = proposals.keep_apart(best_first)
  var accepted = List<Proposal>()
  for index, proposal in proposed {
    next = proposed.get(index + 1)?.cut else points.size
    shift = @shift_at(accepted.last()?.resume else 0, proposal, next) else continue
    if shift.is_clear_of_noise(@logs) and shift.is_abrupt(@logs) { accepted.push(proposal) }
  }

  // Measure them again, since a level goes on past a cut that was rejected.
  var shifts = List<Shift>()
  for index, proposal in accepted {
    previous = accepted.get(index - 1)?.resume else 0
    next = accepted.get(index + 1)?.cut else points.size
    shift = @shift_at(previous, proposal, next) else continue
    proof runs_back_medians(
      points[shift.start..shift.cut],
      @medians[shift.start..shift.cut],
      shift.before,
      shift.after,
    )
    proof runs_back_medians(
      points[shift.resume..shift.end],
      @medians[shift.resume..shift.end],
      shift.after,
      shift.before,
    )
    shifts.push(shift)
  }

  shifts
}

// Measures the levels between a cut and its neighbors. Returns none unless both of them last, and
// they're far enough apart to matter, the way that the series goes at the cut.
fn Profile.shift_at(self, previous: Size, proposal: Proposal, next: Size) -> Shift? {
  claim if result is some(shift) {
    shift.cut == proposal.cut
      and shift.end <= @medians.size
      and medians_hold(@medians[shift.start..shift.cut], shift.before, shift.after)
      and medians_hold(@medians[shift.resume..shift.end], shift.after, shift.before)
  }

  claim if result is some(shift) {
    100 * max(shift.before, shift.after) >= 102 * min(shift.before, shift.after)
  }

  (cut, resume) = (proposal.cut, proposal.resume)
  earlier = @logs[max(previous, cut - max_points)..cut].reversed()
  later = @logs[resume..min(next, resume + max_points)]
  jump = drift.jump(earlier, later)
  jump_noise = proposal.noise else @noise_at(cut, jump)
  start = cut - drift.level_size(earlier, later, jump_noise)
  end = resume + drift.level_size(later, earlier, jump_noise)

  before = median(@medians[start..cut])
  after = median(@medians[resume..end])
  if not differ_enough(before, after) or jump * height(before, after) < 0.0 { return none }
  if not lasts(@medians[start..cut], before, after) { return none }
  if not lasts(@medians[resume..end], after, before) { return none }

  has_drifted = cut - start < earlier.size or end - resume < later.size
  slope = if has_drifted { drift.slope(earlier, later) } else { 0.0 }
  Shift {
    start,
    cut,
    resume,
    end,
    before,
    after,
    noise: proposal.noise else @noise_at(cut, height(before, after)),
    typical_noise: min(@typical_noise_at(cut), proposal.noise else F64.infinity()),
    drift_height: slope * F64(resume + end - start - cut) / 2.0,
  }
}

pub fn differ_enough(a: Nanos, b: Nanos) -> Bool {
  100 * max(a, b) >= (100 + min_percent) * min(a, b)
}

// A point that's nearer the other level doesn't count, or two outliers could make a level with the
// help of any neighbor.
fn lasts(medians: [Nanos], level: Nanos, other_level: Nanos) -> Bool {
  medians.count(nanos => (nanos - level).abs() < (nanos - other_level).abs()) >= min_points
}

fn Profile.noise_at(self, cut: Size, shift_height: F64) -> F64 {
  max(@typical_noise_at(cut), @cautious_noise_at(cut, shift_height))
}

fn Profile.typical_noise_at(self, cut: Size) -> F64 {
  max(@typical_noise, noise.typical(around(@logs, cut)))
}

// The cautious estimate is there for a benchmark that flips between the shift's two levels. So it
// counts for no more than that would, or a few wild outliers could hide a large step.
fn Profile.cautious_noise_at(self, cut: Size, shift_height: F64) -> F64 {
  cautious = max(@cautious_noise, noise.cautious(around(@logs, cut)))
  min(cautious, noise.cautious([0.0, shift_height]))
}

fn around(logs: [F64], cut: Size) -> [F64] {
  logs[max(cut - noise.radius, 0)..min(cut + noise.radius, logs.size)]
}

fn height(before: Nanos, after: Nanos) -> F64 { (F64(after) / F64(before)).ln() }

// The distance between the levels' logarithms, which is positive for a slowdown.
pub fn Shift.height(self) -> F64 { height(@before, @after) }

// This compares means, since the median of a benchmark with two speeds jumps from one to the other
// on a single point.
fn Shift.is_clear_of_noise(self, logs: [F64]) -> Bool {
  gap = @mean_without_outliers(logs[@resume..@end])
    - @mean_without_outliers(logs[@start..@cut])
    - @drift_height
  standard_error = @noise * (1.0 / F64(@cut - @start) + 1.0 / F64(@end - @resume)).sqrt()

  // Noise that was measured on a few points may well be too low. The shortest series need no more
  // than this cap, since they have so few places for a false alarm.
  allowance = 1.0 + min(7.0 / F64(around(logs, @cut).size), 2.0 / 3.0)
  (if @after > @before { gap } else { -gap }) >= min_standard_errors * allowance * standard_error
}

// A point that's far outside both levels counts as if it were just outside.
fn Shift.mean_without_outliers(self, logs: [F64]) -> F64 {
  low = F64(min(@before, @after)).ln() - 2.0 * @noise
  high = F64(max(@before, @after)).ln() + 2.0 * @noise
  logs.sum(log => log.clamp(low, high)) / F64(logs.size)
}

// A slow drift also ends up at another level, but no one revision is to blame for it. So a step
// has to fit the points clearly better than a slope through the middle of both sides does.
fn Shift.is_abrupt(self, logs: [F64]) -> Bool {
  old_level = F64(@before).ln()
  old_middle = F64(@start + @cut - 1) / 2.0
  new_middle = F64(@resume + @end - 1) / 2.0
  slope = @height() / (new_middle - old_middle)

  var step_error = 0.0, slope_error = 0.0
  for at in @start..@end {
    rise = logs[at] - old_level
    (off_old, off_new) = (rise.abs(), (rise - @height()).abs())
    off_step = if at < @cut {
      off_old
    } else if at >= @resume {
      off_new
    } else {
      min(off_old, off_new)
    }

    // A changeover's points only count where they're at one of the levels.
    if @cut <= at < @resume and off_step > 2.0 * @noise { continue }
    step_error += off_step
    slope_error += (rise - slope * (F64(at) - old_middle)).abs()
  }

  step_error + min_abruptness * @noise < slope_error
}
