// A series is one machine's timings of one benchmark: a list of points in revision order.
import ./values { Nanos, Revision }

// A measured revision, with the timing of each of its runs.
pub data Point { revision: Revision, timings: List<Nanos> } where timings.size > 0

pub fn Point.median(self) -> Nanos {
  claim any nanos in @timings { nanos <= result }
  claim any nanos in @timings { nanos >= result }

  median(@timings)
}

// With an even count this is halfway between the middle two, rounded down. Taking the lower one
// would make a benchmark seem slower when its machine goes from two runs a revision to one.
pub fn median(timings: [Nanos]) -> Nanos {
  require timings.size > 0
  claim 2 * timings.count(nanos => nanos <= result) >= timings.size
  claim 2 * timings.count(nanos => nanos >= result) >= timings.size

  sorted = timings.sorted()
  (sorted[(sorted.size - 1) / 2] + sorted[sorted.size / 2]) / 2
}

pub spec fn is_in_order(points: [Point]) -> Bool {
  every j in 0..points.size {
    every i in 0..j { points[i].revision < points[j].revision }
  }
}

// At least two revisions have a run this slow, and at least two have one this fast. So no one run,
// and no one revision, can have put the level where it is.
pub spec fn is_corroborated(points: [Point], level: Int) -> Bool {
  points.count(point => point.timings.any(nanos => nanos >= level)) >= 2
    and points.count(point => point.timings.any(nanos => nanos <= level)) >= 2
}
