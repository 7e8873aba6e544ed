// Proposes places where a series may change level. It only has to miss none that matter, since
// each one is judged afterward.
import ./proposals { Proposal }

// These are tuned, and are in units of the noise. A point earns `max_score` if it's exactly on its
// segment's level, and otherwise that less its distance, down to nothing. So however wild two
// points are, they can't pay for a cut.
const max_score = 4.0
const cut_cost = 8.5
const level_spacing = 0.5

// A slowdown can make a benchmark noisier too, and then its new level only shows at a larger scale.
const noise_scales = [1.0, 4.0, 16.0]

// Returns proposals with no changeover, in order. Where two scales find nearly the same cut, the
// finer one's is kept.
pub fn propose(logs: [F64], noise: F64) -> List<Proposal> {
  var finest_first = List<Proposal>()
  for scale in noise_scales {
    for cut in best_cuts(logs.map(log => log / (noise * scale))) {
      finest_first.push(Proposal { cut, resume: cut })
    }
  }

  proposals.keep_apart(finest_first)
}

// A way to split the points so far: its total score, and where its last segment starts.
data Split { score: F64, last_start: Int }

// Finds the split into flat segments with the highest score, and returns its cuts, last first.
//
// It keeps the best split that ends on each level. A point only earns for the levels near it,
// and the others needn't be touched, so the time is linear in the number of points.
fn best_cuts(values: [F64]) -> List<Int> {
  var best_by_level = Map<Int, Split>()
  var best = Split { score: 0.0, last_start: 0 }
  var last_starts = List<Int>()  // `best.last_start`, after each point
  for at, value in values {
    cut_here = Split { score: best.score - cut_cost, last_start: at }
    for level in level_above(value - max_score)..level_above(value + max_score) {
      edit split = best_by_level.get_or_insert(level, Split { score: 0.0, last_start: 0 })
      if cut_here.score >= split.score { split = cut_here }
      split.score += max_score - (value - F64(level) * level_spacing).abs()
      if split.score > best.score { best = split }
    }

    last_starts.push(best.last_start)
  }

  var cuts = List<Int>(), start = best.last_start
  while start > 0 {
    cuts.push(start)
    start = last_starts[start - 1]
  }

  cuts
}

fn level_above(value: F64) -> Int {
  (value / level_spacing).ceil().to_int() else panic("timings and noise are positive and finite")
}
