// A series is one machine's timings of one benchmark: a list of points in revision order.
import ./values { Nanos, Revision }

// A measured revision, with the timing of each of its runs.
pub data Point { revision: Revision, timings: List<Nanos> } where timings.size > 0

pub fn Point.median(self) -> Nanos {
  claim any nanos in @timings { nanos <= result }
  claim any nanos in @timings { nanos >= result }
  claim 2 * @timings.count(nanos => nanos <= result) >= @timings.size
  claim 2 * @timings.count(nanos => nanos >= result) >= @timings.size
  claim result == @middle()

  median(@timings)
}

// The distance between the logarithms of the fastest run and the slowest.
pub fn Point.spread(self) -> F64 {
  fastest = @timings.min() else panic("a point has a run")
  slowest = @timings.max() else panic("a point has a run")
  (F64(slowest) / F64(fastest)).ln()
}

// With an even count this is halfway between the middle two, rounded down. Taking the lower one
// would make a benchmark seem slower when its machine goes from two runs a revision to one.
pub fn median(timings: [Nanos]) -> Nanos {
  require timings.size > 0
  claim 2 * timings.count(nanos => nanos <= result) >= timings.size
  claim 2 * timings.count(nanos => nanos >= result) >= timings.size

  sorted = timings.sorted()
  (sorted[(sorted.size - 1) / 2] + sorted[sorted.size / 2]) / 2
}

// Where a measured revision is in a series.
pub fn position(points: [Point], revision: Revision) -> Size {
  proved require is_in_order(points), is_measured(points, revision)
  claim result < points.size and points[result].revision == revision

  points.partition_point(point => point.revision < revision)
}

pub spec fn is_in_order(points: [Point]) -> Bool {
  every j in 0..points.size {
    every i in 0..j { points[i].revision < points[j].revision }
  }
}

pub spec fn is_measured(points: [Point], revision: Int) -> Bool {
  any point in points { point.revision == revision }
}

// The median, for claims.
pub spec fn Point.middle(self) -> Nanos {
  in_order = @timings.sorted()
  half = in_order.size / 2
  if in_order.size % 2 == 1 { in_order[half] } else { (in_order[half - 1] + in_order[half]) / 2 }
}

// At least half of the runs pass the test.
pub spec fn Point.half_are(self, passes: fn(Int) -> Bool) -> Bool {
  2 * @timings.count(nanos => passes(nanos)) >= @timings.size
}

// Three of these revisions are nearer to `level` than to `other_level`, and it's in their middle:
// half are that slow or slower, and half are that fast or faster. This asks nothing of the noise.
pub spec fn hold_level(side: [Point], level: Int, other_level: Int) -> Bool {
  side.count(point => point.half_are(nanos => (nanos - level).abs() < (nanos - other_level).abs()))
      >= 3
    and 2 * side.count(point => point.half_are(nanos => nanos >= level)) >= side.size
    and 2 * side.count(point => point.half_are(nanos => nanos <= level)) >= side.size
}

// How many revisions have half of their runs under `low`, or half of them over `high`.
pub spec fn off_band_count(points: [Point], low: Int, high: Int) -> Int {
  points.count(point => point.is_off_band(low, high))
}

pub spec fn Point.is_off_band(self, low: Int, high: Int) -> Bool {
  @half_are(nanos => nanos < low) or @half_are(nanos => nanos > high)
}

pub spec fn Point.is_mostly_in(self, low: Int, high: Int) -> Bool {
  2 * @timings.count(nanos => low <= nanos <= high) > @timings.size
}
