// Estimates how much medians vary when nothing has changed.
//
// These functions take the medians' logarithms, so that 0.01 is about 1% at any speed. They look at
// the jumps between neighbors, of which a step adds only one, and return a standard deviation.
import sorted

// These two are mathematics. In normal noise, half of the jumps are under 0.954 standard
// deviations, and three quarters are under 1.627. A jump is the difference of two points, so those
// are the square root of 2 times 0.6745 and 1.1503, which are the same percentiles of one point's
// error.
const median_jump = 0.954
const upper_quartile_jump = 1.627

// The other three are tuned. Timings that happen to be equal don't show that a benchmark has no
// noise.
pub const min_noise = 0.0025

// Noise can change over the years, so it's also measured over this many points on each side.
pub const radius = 16

// A side with this many points can show that it's noisier than the other.
const min_side_size = 6

// The noise at a typical revision. It isn't moved by outliers, unless they're very common.
pub fn typical(logs: [F64]) -> F64 { typical_of(jumps(logs)) }

// For normal noise this equals `typical`. It's larger where timings flip between two speeds, or
// between two ticks of a coarse clock.
pub fn cautious(logs: [F64]) -> F64 {
  max(at_percentile(jumps(logs), 75) / upper_quartile_jump, min_noise)
}

// What `cautious` gives for a benchmark that does nothing but flip by this height.
pub fn of_flips(height: F64) -> F64 { max(height.abs() / upper_quartile_jump, min_noise) }

// The typical noise on the two sides of a change, which are in order away from it. The change's own
// jumps are left out.
pub fn beside(earlier: [F64], later: [F64]) -> F64 {
  sides = [earlier.first_items(radius), later.first_items(radius)]
  var deviation = typical_of(jumps(sides[0]) + jumps(sides[1]))
  for side in sides {
    if side.size >= min_side_size { deviation = max(deviation, typical(side)) }
  }

  deviation
}

// The points that the noise at a position is measured on.
pub fn around(logs: [F64], position: Size) -> [F64] {
  logs[max(position - radius, 0)..min(position + radius, logs.size)]
}

fn typical_of(take sizes: List<F64>) -> F64 {
  max(at_percentile(sizes, 50) / median_jump, min_noise)
}

fn jumps(logs: [F64]) -> List<F64> {
  require logs.size >= 2

  List.filled_by(logs.size - 1, i => (logs[i + 1] - logs[i]).abs())
}

fn at_percentile(take sizes: List<F64>, percentile: Int) -> F64 {
  require sizes.size > 0 and 0 <= percentile <= 100

  rank = (sizes.size - 1) * percentile / 100
  sorted.select_nth(edit sizes, rank, (a, b) => a < b)
  sizes[rank]
}
