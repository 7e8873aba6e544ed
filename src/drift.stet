// Finds how far a level holds on each side of a change.
//
// If a benchmark drifts, the median of a long side isn't where it was at the change. The difference
// could hide a step, or turn it around.
//
// These functions take the medians' logarithms. A side is in order away from the change.

// This many points show where a side is at the change, even past a short changeover and an outlier.
const near_points = 8

// A level has drifted if it's more than this many standard deviations from those points.
const max_deviations = 1.5

// A side that goes on by this share of the jump, in as many points again, is still changing over.
const changeover_pace = 0.4

// How far the series rises at the change, on its way from one side to the other.
pub fn jump(from: [F64], to: [F64]) -> F64 {
  median(to.first_items(near_points)) - median(from.first_items(near_points))
}

// How many of a side's points to take its level from. It's halved until it has no drift to speak
// of.
//
// A changeover isn't a drift. Its side is kept whole, so that the range reaches all of its stages,
// and so is a side that's too short to tell.
pub fn level_size(side: [F64], other_side: [F64], noise: F64) -> Size {
  claim result <= side.size

  if side.size < 2 * near_points { return side.size }
  rise = jump(other_side, side)
  onward = jump(side, side[near_points..])
  if rise == 0.0 or onward / rise >= changeover_pace { return side.size }

  var size = side.size
  while size > near_points and has_drifted(side[..size], rise, noise) {
    size = max(size / 2, near_points)
  }

  size
}

fn has_drifted(side: [F64], rise: F64, noise: F64) -> Bool {
  level = median(side)
  near_gap = level - median(side.first_items(near_points))
  far_gap = level - median(side.last_items(near_points))

  // A short changeover goes on the way that it jumped, and then stays there.
  has_settled = near_gap * rise >= 0.0 and far_gap.abs() <= max_deviations * noise
  near_gap.abs() > max_deviations * noise and not has_settled
}

// The typical rise from one revision's point to the next, apart from the jump at the change.
pub fn slope(earlier: [F64], later: [F64]) -> F64 {
  require earlier.size > near_points or later.size > near_points

  median(rises(earlier).map(rise => -rise) + rises(later)) / F64(near_points)
}

fn rises(side: [F64]) -> List<F64> {
  List.filled_by(max(side.size - near_points, 0), i => side[i + near_points] - side[i])
}

fn median(values: [F64]) -> F64 {
  sorted = values.sorted_by(value => value)
  (sorted[(sorted.size - 1) / 2] + sorted[sorted.size / 2]) / 2.0
}
