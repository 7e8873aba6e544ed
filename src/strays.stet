// Sets aside the runs that are far from every run around them, before a series is searched.
import ./series { Point }
import ./values { Nanos }

// A run is compared with this many measured revisions on each side, as well as its own.
const reach = 3

// Returns the series without its strays, and without the revisions that have no other run.
//
// Each run is judged against the whole series, strays included, so leaving one out never makes
// another.
pub fn leave_out(points: [Point]) -> List<Point> {
  claim if series.is_in_order(points) { series.is_in_order(result) }
  claim every point in result { series.is_measured(points, point.revision) }

  var kept = List<Point>()
  for at, point in points {
    timings = kept_timings(points, at)
    if not timings.is_empty() { kept.push(Point { revision: point.revision, timings }) }
  }

  kept
}

// Only a revision's fastest and slowest runs can be strays. Judging just those keeps the time
// linear, however many runs it has.
fn kept_timings(points: [Point], at: Size) -> List<Nanos> {
  timings = points[at].timings
  fastest = timings.find_min_by(nanos => nanos)
  slowest = timings.find_max_by(nanos => nanos)

  var kept = List<Nanos>()
  for run, nanos in timings {
    if (run == fastest or run == slowest) and is_stray(points, at, run) { continue }
    kept.push(nanos)
  }

  kept
}

// The run is `points[at].timings[run]`.
fn is_stray(points: [Point], at: Size, run: Size) -> Bool {
  if points.size == 1 and points[at].timings.size == 1 { return false }

  nanos = points[at].timings[run]
  all_compared(points, at, run, other => 4 * nanos > 5 * other)
    or all_compared(points, at, run, other => 5 * nanos < 4 * other)
}

// Whether each of the runs that this one is compared with passes the test.
fn all_compared(points: [Point], at: Size, run: Size, passes: fn(Nanos) -> Bool) -> Bool {
  every near in max(at - reach, 0)..min(at + reach + 1, points.size) {
    every index, other in points[near].timings { (near == at and index == run) or passes(other) }
  }
}
