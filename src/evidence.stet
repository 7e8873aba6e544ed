// Weighs what each measured revision around a shift says about its two levels.
import ./levels { Level, is_at_level }
import ./ranges { Evidence, margin }
import ./series { Point }
import ./shifts { Shift }
import ./values { Nanos }

// The weight of a run that's e times as likely at one level as at the other. With `margin`, this
// rules out an explanation that's about 50 times less likely than the best.
const unit_weight = 1_000.0

// Outliers can split the runs of a few revisions in a row, but not of this many.
const min_split_points = 6

// Takes the shift's points, from its `start` to its `end`.
pub fn weigh(points: [Point], shift: Shift) -> List<Evidence> {
  require points.size == shift.end - shift.start
  claim result.size == points.size
  claim every at, point in points { is_fair(result[at], point, shift, points) }

  // The noise is that of a median, so the runs of a usual revision share one median's weight.
  usual_run_count = points.map(point => point.timings.size).sorted()[points.size / 2]
  clarity = (shift.height() / shift.noise).powi(2) / 2.0

  // No run weighs more than the margin, so one outlier can't rule out the true culprit.
  full_weight = min(unit_weight * clarity / F64(usual_run_count), F64(margin))

  old_side = points[..shift.cut - shift.start]
  new_side = points[shift.resume - shift.start..]
  old_level = Level(shift, shift.before, old_side)
  new_level = Level(shift, shift.after, new_side)
  has_two_speeds =
    shows_two_speeds(old_side, new_side, shift) or shows_two_speeds(new_side, old_side, shift)

  var evidence = List<Evidence>()
  for at, point in points {
    invariant evidence.size == at
    invariant every done in 0..at { is_fair(evidence[done], points[done], shift, points) }

    weight = if has_two_speeds and is_split(point, shift) {
      median_weight(point, shift, full_weight)
    } else {
      point_weight(point, shift, full_weight)
    }

    nearer = if weight < 0 { old_level } else { new_level }
    proof levels.judging_is_sound(old_level, old_side, point)
    proof levels.judging_is_sound(new_level, new_side, point)
    evidence.push(Evidence { revision: point.revision, weight, is_at_level: nearer.has(point) })
  }

  evidence
}

fn point_weight(point: Point, shift: Shift, full_weight: F64) -> Int {
  claim leans_as_runs_do(-result, point, shift.before, shift.after)
  claim leans_as_runs_do(result, point, shift.after, shift.before)

  weight = point.timings.sum(nanos => leaning(nanos, shift) * run_weight(nanos, shift, full_weight))

  // Runs that only just lean one way mustn't be rounded to nothing.
  if weight == 0 { point.timings.sum(nanos => leaning(nanos, shift)).sign() } else { weight }
}

// A cold run and a warm one can lean opposite ways at every revision, and cancel out. So each such
// pair counts as one run at the median.
fn median_weight(point: Point, shift: Shift, full_weight: F64) -> Int {
  median = point.median()
  point.timings.size / 2 * leaning(median, shift) * run_weight(median, shift, full_weight)
}

// Whether a side's runs are split by habit. A short side needs the other to be spread out too.
fn shows_two_speeds(side: [Point], other_side: [Point], shift: Shift) -> Bool {
  spread_count = other_side.count(point => point.spread() > shift.height().abs() / 2.0)
  2 * side.count(point => is_split(point, shift)) > side.size
    and (side.size >= min_split_points or 2 * spread_count > other_side.size)
}

// Half of the revision's runs lean each way.
fn is_split(point: Point, shift: Shift) -> Bool {
  claim if result {
    point.timings.any(nanos => leans_toward(nanos, shift.before, shift.after))
      and point.timings.any(nanos => leans_toward(nanos, shift.after, shift.before))
  }

  2 * point.timings.count(nanos => leaning(nanos, shift) < 0) == point.timings.size
    and 2 * point.timings.count(nanos => leaning(nanos, shift) > 0) == point.timings.size
}

// Returns 1 toward the new level, and -1 toward the old. It's exact, so rounding can't turn it.
fn leaning(nanos: Nanos, shift: Shift) -> Int {
  claim (result < 0) == leans_toward(nanos, shift.before, shift.after)
  claim (result > 0) == leans_toward(nanos, shift.after, shift.before)

  square = i128(nanos) * nanos
  halfway = i128(shift.before) * shift.after
  if square == halfway { return 0 }
  if (square > halfway) == (shift.after > shift.before) { 1 } else { -1 }
}

// A run has its full weight at or beyond either level, and none halfway between them.
fn run_weight(nanos: Nanos, shift: Shift, full_weight: F64) -> Int {
  claim 0 <= result <= margin

  progress = (F64(nanos) / F64(shift.before)).ln() / shift.height()
  strength = min((2.0 * progress - 1.0).abs(), 1.0)
  (strength * full_weight).round().to_int(0, margin) else panic("the levels differ")
}

// ## What the evidence means, in terms of timings alone

// The timing is nearer to `level` than to `other_level`, as a ratio.
pub spec fn leans_toward(nanos: Int, level: Int, other_level: Int) -> Bool {
  if level < other_level {
    nanos * nanos < level * other_level
  } else {
    nanos * nanos > level * other_level
  }
}

// These two take the shift's points, as `weigh` does.
pub spec fn is_good(point: Point, shift: Shift, points: [Point]) -> Bool {
  is_at_level(
    point,
    shift.before,
    shift.before > shift.after,
    points.first_items(shift.cut - shift.start),
  )
}

pub spec fn is_bad(point: Point, shift: Shift, points: [Point]) -> Bool {
  is_at_level(
    point,
    shift.after,
    shift.after > shift.before,
    points.last_items(shift.end - shift.resume),
  )
}

pub spec fn is_fair(item: Evidence, point: Point, shift: Shift, points: [Point]) -> Bool {
  item.revision == point.revision
    and leans_as_runs_do(-item.weight, point, shift.before, shift.after)
    and leans_as_runs_do(item.weight, point, shift.after, shift.before)
    and (not (item.is_at_level and item.weight < 0) or is_good(point, shift, points))
    and (not (item.is_at_level and item.weight > 0) or is_bad(point, shift, points))
}

// A revision's weight toward a level is positive if all of its runs lean that way, and only if one
// does.
spec fn leans_as_runs_do(weight: Int, point: Point, level: Int, other_level: Int) -> Bool {
  if weight > 0 {
    point.timings.any(nanos => leans_toward(nanos, level, other_level))
  } else {
    not point.timings.all(nanos => leans_toward(nanos, level, other_level))
  }
}
