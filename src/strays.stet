// Sets aside the runs that are far from every run around them, before a series is searched.
part proofs/strays

import ./series { Point }
import ./values { Nanos }

// A run is compared with this many measured revisions on each side, as well as its own.
const neighbors_per_side = 3

// Returns the series without its strays, and without the revisions that have no other run.
//
// Each run is judged against the whole series, strays included, so leaving one out never makes
// another.
pub fn leave_out(points: [Point]) -> List<Point> {
  claim if series.is_in_order(points) { series.is_in_order(result) }

  // Each revision has just its runs that aren't strays, and none that has such a run is left out.
  claim are_cleared(result, points)
  claim every at in 0..points.size {
    other_than_strays(points, at).size == 0 or any point in result { is_cleared(point, points, at) }
  }

  claim if has_no_stray(points) { result == points }
  claim every at: Size, run: Size {
    if is_only_stray(points, at, run) { lacks_run(result, points, at, run) }
  }

  var kept = List<Point>()
  for at, point in points {
    invariant every done in kept {
      any from in 0..at { is_cleared(done, points, from) }
    }

    invariant every place: Size, run: Size {
      if is_only_stray(points, place, run) {
        if at <= place { kept == points[..at] } else { lacks_run(kept, points[..at], place, run) }
      }
    }

    proof only_strays_go(points, at)
    timings = kept_timings(points, at)
    if not timings.is_empty() { kept.push(Point { revision: point.revision, timings }) }
  }

  kept
}

// Only a revision's fastest and slowest runs can be strays. Judging just those keeps the time
// linear, however many runs it has.
fn kept_timings(points: [Point], at: Size) -> List<Nanos> {
  require at < points.size
  claim result == other_than_strays(points, at)

  timings = points[at].timings
  fastest = timings.find_min_by(nanos => nanos)
  slowest = timings.find_max_by(nanos => nanos)

  var kept = List<Nanos>()
  for run, nanos in timings {
    invariant kept == timings[..run].filter(done => not has_stray_of(points, at, done))

    proof strays_are_unique(points, at, run)
    if (run == fastest or run == slowest) and is_stray(points, at, run) { continue }
    kept.push(nanos)
  }

  kept
}

// The run is `points[at].timings[run]`.
fn is_stray(points: [Point], at: Size, run: Size) -> Bool {
  if points.size == 1 and points[at].timings.size == 1 { return false }

  nanos = points[at].timings[run]
  all_compared(points, at, run, other => 4 * nanos > 5 * other)
    or all_compared(points, at, run, other => 5 * nanos < 4 * other)
}

// Whether each of the runs that this one is compared with passes the test.
fn all_compared(points: [Point], at: Size, run: Size, passes: fn(Nanos) -> Bool) -> Bool {
  every near in max(at - neighbors_per_side, 0)..min(at + neighbors_per_side + 1, points.size) {
    every index, other in points[near].timings { (near == at and index == run) or passes(other) }
  }
}

// ## Terms for claims

spec fn has_stray_of(points: [Point], at: Int, nanos: Nanos) -> Bool {
  0 <= at < points.size
    and any run, timing in points[at].timings { timing == nanos and is_stray(points, at, run) }
}

spec fn other_than_strays(points: [Point], at: Int) -> [Nanos] {
  require 0 <= at < points.size

  points[at].timings.filter(nanos => not has_stray_of(points, at, nanos))
}

spec fn is_cleared(point: Point, points: [Point], at: Int) -> Bool {
  0 <= at < points.size
    and point.revision == points[at].revision
    and point.timings == other_than_strays(points, at)
}

pub spec fn are_cleared(kept: [Point], points: [Point]) -> Bool {
  every point in kept {
    any at in 0..points.size { is_cleared(point, points, at) }
  }
}

pub spec fn has_no_stray(points: [Point]) -> Bool {
  every at, point in points {
    every run in 0..point.timings.size { not is_stray(points, at, run) }
  }
}

pub spec fn is_only_stray(points: [Point], at: Size, run: Size) -> Bool {
  at < points.size and run < points[at].timings.size and every place, point in points {
    every other in 0..point.timings.size {
      is_stray(points, place, other) == (place == at and other == run)
    }
  }
}

// `fewer` is `points` without one run, and without its revision if that has no other.
pub spec fn lacks_run(fewer: [Point], points: [Point], at: Size, run: Size) -> Bool {
  point = points.get(at) else return false
  if run >= point.timings.size { return false }
  if point.timings.size == 1 { return fewer == points[..at] + points[at + 1..] }

  fewer.size == points.size
    and fewer[at].revision == point.revision
    and fewer[at].timings == point.timings[..run] + point.timings[run + 1..]
    and every other in 0..points.size { other == at or fewer[other] == points[other] }
}
