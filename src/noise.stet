// Estimates how much medians vary when nothing has changed.
//
// These functions take the medians' logarithms, so that 0.01 is about 1% at any speed. They look at
// the jumps between neighbors, of which a step adds only one, and return a standard deviation.

// Timings that happen to be equal don't show that a benchmark has no noise.
const min_noise = 0.0025

// The noise at a typical revision. It isn't moved by outliers, unless they're very common.
pub fn typical(logs: [F64]) -> F64 { max(jump_at_percentile(logs, 50) / 0.954, min_noise) }

// For normal noise this equals `typical`. It's larger where timings flip between two speeds, or
// between two ticks of a coarse clock.
pub fn cautious(logs: [F64]) -> F64 { max(jump_at_percentile(logs, 75) / 1.627, min_noise) }

fn jump_at_percentile(logs: [F64], percentile: Int) -> F64 {
  require logs.size >= 2 and 0 <= percentile <= 100

  var jumps = List.filled_by(logs.size - 1, i => (logs[i + 1] - logs[i]).abs())
  jumps.sort_by(jump => jump)
  jumps[(jumps.size - 1) * percentile / 100]
}
