// Makes up series for the other tests.
import random
import ./series { Point }
import ./values { Nanos }

// One run of each of the revisions 10, 20, 30 and so on.
pub fn single_runs(timings: [Nanos]) -> List<Point> {
  List.filled_by(timings.size, i => Point { revision: 10 * (i + 1), timings: [timings[i]] })
}

// A machine with normal noise, on which one run in twenty takes up to three times as long.
pub type Machine { rng: random.Rng, noise: F64 }

pub fn Machine.new(seed: Int, noise: F64) -> Machine { Machine { rng: random.new(seed), noise } }

// Times a benchmark whose true speed is `slowness` milliseconds.
pub fn Machine.run(edit self, slowness: F64) -> Nanos {
  disturbance = if @rng.chance(0.05) { 1.0 + 2.0 * @rng.float() } else { 1.0 }
  nanos = 1e6 * slowness * disturbance * (@noise * @rng.normal()).exp()
  nanos.to_int() else panic("a timing is finite")
}

// Runs `count` of the revisions 10, 20, 30 and so on, one to three times each.
pub fn Machine.sample(edit self, count: Size, slowness_at: fn(Int) -> F64) -> List<Point> {
  var points = List<Point>()
  for i in 1..=count {
    run_count = 1 + @rng.below(3)
    timings = List.filled_by(run_count, _ => @run(slowness_at(10 * i)))
    points.push(Point { revision: 10 * i, timings })
  }

  points
}
