// Measures the levels and the noise on each side of a proposed change.
import ./drift
import ./noise
import ./proposals { Proposal, min_points }
import ./series { Point, median }
import ./shifts { Shift, differ_enough, height }
import ./values { Nanos }

const max_points = 64  // A level is taken from this many at most, the nearest to the change.

// A series' medians, their logarithms, and the noise over all of them.
pub data Profile { medians: List<Nanos>, logs: List<F64>, typical_noise: F64, cautious_noise: F64 }

pub fn Profile.new(points: [Point]) -> Profile {
  claim result.medians == points.map(point => point.median())

  medians = points.map(point => point.median())
  logs = medians.map(nanos => F64(nanos).ln())
  Profile {
    medians,
    logs,
    typical_noise: noise.typical(logs),
    cautious_noise: noise.cautious(logs),
  }
}

// Measures the levels from `previous` up to the change, and from there up to `next`. Returns none
// unless both of them last, and they're far enough apart to matter, the way that the series jumps.
pub fn Profile.shift_at(self, previous: Size, proposal: Proposal, next: Size) -> Shift? {
  claim if result is some(shift) {
    shift.cut == proposal.cut
      and shift.end <= @medians.size
      and medians_hold(@medians[shift.start..shift.cut], shift.before, shift.after)
      and medians_hold(@medians[shift.resume..shift.end], shift.after, shift.before)
  }

  claim if result is some(shift) {
    100 * max(shift.before, shift.after) >= 102 * min(shift.before, shift.after)
  }

  (cut, resume) = (proposal.cut, proposal.resume)
  earlier = @logs[max(previous, cut - max_points)..cut].reversed()
  later = @logs[resume..min(next, resume + max_points)]
  local = @noise_around(proposal)

  // The levels aren't known yet, so the jump at the change stands in for their height.
  jump = drift.jump(earlier, later)
  jump_noise = local.against(jump)
  start = cut - drift.level_size(earlier, later, jump_noise)
  end = resume + drift.level_size(later, earlier, jump_noise)

  before = median(@medians[start..cut])
  after = median(@medians[resume..end])
  if not differ_enough(before, after) or jump * height(before, after) < 0.0 { return none }
  if not lasts(@medians[start..cut], before, after) { return none }
  if not lasts(@medians[resume..end], after, before) { return none }

  has_drifted = cut - start < earlier.size or end - resume < later.size
  slope = if has_drifted { drift.slope(earlier, later) } else { 0.0 }
  Shift {
    start,
    cut,
    resume,
    end,
    before,
    after,
    noise: local.against(height(before, after)),
    typical_noise: min(@typical_noise_at(cut), local.floor),
    drift_height: slope * F64(resume + end - start - cut) / 2.0,
  }
}

// A point that's nearer the other level doesn't count, or two outliers could make a level with the
// help of any neighbor.
fn lasts(medians: [Nanos], level: Nanos, other_level: Nanos) -> Bool {
  medians.count(nanos => (nanos - level).abs() < (nanos - other_level).abs()) >= min_points
}

// ## The noise around a change

// A shift has two noises, since it's safe to err in opposite ways on two questions.
// - Is the change more than chance? Too little noise would raise false alarms, so `against` errs
//   high. It starts from `floor`, and may rise as far as `ceiling`.
// - Is a point near a level? Too much would let a changeover's point end a range, so the shift's
//   typical noise errs low, and is never over `floor`.
data LocalNoise { floor: F64, ceiling: F64 }

fn Profile.noise_around(self, proposal: Proposal) -> LocalNoise {
  // Two plateaus show their own noise, where the estimates from jumps count other changes too.
  if proposal.plateau_noise is some(shown) { return LocalNoise { floor: shown, ceiling: shown } }

  cautious = max(@cautious_noise, noise.cautious(noise.around(@logs, proposal.cut)))
  LocalNoise { floor: @typical_noise_at(proposal.cut), ceiling: cautious }
}

fn Profile.typical_noise_at(self, cut: Size) -> F64 {
  max(@typical_noise, noise.typical(noise.around(@logs, cut)))
}

// The noise that a change of this height has to stand out from. The ceiling is there for a
// benchmark that flips between the change's two levels. So it counts for no more than such flips
// would, or a few wild outliers could hide a large step.
fn LocalNoise.against(self, change_height: F64) -> F64 {
  max(@floor, min(@ceiling, noise.of_flips(change_height)))
}

// ## Terms for claims

pub spec fn medians_hold(medians: [Nanos], level: Int, other_level: Int) -> Bool {
  medians.count(nanos => (nanos - level).abs() < (nanos - other_level).abs()) >= 3
    and 2 * medians.count(nanos => nanos >= level) >= medians.size
    and 2 * medians.count(nanos => nanos <= level) >= medians.size
}
