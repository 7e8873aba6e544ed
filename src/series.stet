// A series is one machine's timings of one benchmark: a list of points in revision order.
import ./values { Nanos, Revision }

// A measured revision, with the timing of each of its runs.
pub data Point { revision: Revision, timings: List<Nanos> } where timings.size > 0

pub fn Point.median(self) -> Nanos { median(@timings) }

// With an even count this is halfway between the middle two, rounded down. Taking the lower one
// would make a benchmark seem slower when its machine goes from two runs a revision to one.
pub fn median(timings: [Nanos]) -> Nanos {
  require timings.size > 0

  sorted = timings.sorted()
  (sorted[(sorted.size - 1) / 2] + sorted[sorted.size / 2]) / 2
}

pub spec fn is_in_order(points: [Point]) -> Bool {
  every j in 0..points.size {
    every i in 0..j { points[i].revision < points[j].revision }
  }
}
