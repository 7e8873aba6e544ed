// Makes up series for the other tests.
import random
import ./series { Point }
import ./values { Nanos }

// Equal runs of each timing. By default that's two runs each of the revisions 10, 20, 30 and so on.
pub fn history(
  timings: [Nanos],
  run_count: Size = 2,
  first: Int = 10,
  spacing: Int = 10,
) -> List<Point> {
  List.filled_by(timings.size, i => {
    Point { revision: first + spacing * i, timings: List.filled(run_count, timings[i]) }
  })
}

// The timings for a history. Each stretch is a timing, and how many measured revisions it lasts
// for.
pub fn stretches(levels: [(Nanos, Size)]) -> List<Nanos> {
  levels.flat_map(((nanos, size)) => List.filled(size, nanos))
}

// One revision's runs, to add to a history.
pub fn runs_at(revision: Int, timings: [Nanos]) -> List<Point> { [Point { revision, timings }] }

// A machine with normal noise, on which one run in twenty takes up to three times as long.
// `outliers` is the least and the most that they're slowed by.
pub type Machine { rng: random.Rng, noise: F64, habit: Habit, outliers: (F64, F64) }

// How many times a machine runs each revision.
pub type Habit = once | twice | three_times | one_to_three_times

pub fn Machine.new(
  seed: Int,
  noise: F64,
  habit: Habit = :one_to_three_times,
  outliers: (F64, F64) = (1.0, 3.0),
) -> Machine {
  Machine { rng: random.new(seed), noise, habit, outliers }
}

// Times a benchmark whose true speed is `slowness` milliseconds.
pub fn Machine.run(edit self, slowness: F64) -> Nanos {
  (least, most) = @outliers
  disturbance = if @rng.chance(0.05) { least + (most - least) * @rng.float() } else { 1.0 }
  nanos = 1e6 * slowness * disturbance * (@noise * @rng.normal()).exp()
  nanos.to_int() else panic("a timing is finite")
}

// Runs `count` of the revisions 10, 20, 30 and so on.
pub fn Machine.sample(edit self, count: Size, slowness_at: fn(Int) -> F64) -> List<Point> {
  var points = List<Point>()
  for i in 1..=count {
    run_count = match @habit {
      :once => 1
      :twice => 2
      :three_times => 3
      :one_to_three_times => 1 + @rng.below(3)
    }

    timings = List.filled_by(run_count, _ => @run(slowness_at(10 * i)))
    points.push(Point { revision: 10 * i, timings })
  }

  points
}

// Times a benchmark that slows down at revision 47. It's named by a digit, and the higher that
// is, the more it slows down.
pub fn Machine.run_numbered(edit self, benchmark: Str, revision: Int) -> Nanos {
  digit = benchmark.to_int() else panic("{benchmark} is a digit")
  @run(if revision < 47 { 1.0 } else { 1.2 + 0.1 * F64(digit) })
}
