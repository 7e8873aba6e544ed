// Proposes the places where a series plainly goes from one plateau to another, perhaps by way of a
// few odd points.
//
// Noise is usually estimated from all the jumps between neighbors, so several real changes that are
// close together pass for noise themselves. Two plateaus show how much there really is.
import ./noise { min_noise }
import ./proposals { Proposal, min_points }
import ./series { Point }

// ## Tuned numbers
//
// None of these follows from mathematics. Each trades missed steps against false alarms, so the
// tests of README.md's rates are what to check after changing one.

const max_changeover_points = 12

// A point is with a plateau if it's within this share of the height between the two. That distance
// is called the tolerance below.
const tolerance_share = 0.25

// A plateau's points are scattered by at most this many times the noise around it.
const max_scatter = 4.0

// Places whose sides are under this many standard deviations apart are passed over, just for speed.
const min_height_deviations = 3.0

// The noise of a whole series is only trusted for that if it's longer than this. A changeover then
// has too few of its jumps to raise their median.
const max_short_series_points = 4 * max_changeover_points

// Two long plateaus in a row must be this many standard deviations apart. Each point between them
// is one more chance for noise to pass for a change, and adds a little.
const base_separation = 5.0
const separation_per_changeover_point = 0.25

// A few points can agree by chance, so each side adds one of these, over its size squared. Two
// sides of three then need 13 standard deviations if they're steady, and about 28 if they aren't.
const steady_doubt = 36.0
const unsteady_doubt = 104.0

// The plateaus are steady if no more of their points than this have one run, or runs that disagree.
const max_unsteady_points = 1

// A changeover's ends are at least this many standard deviations off their plateaus.
const min_end_deviations = 3.0

// A changeover may have a level of its own if that's this many standard deviations off both
// plateaus. It's low because a long level is clear at that distance, and its shifts are still
// judged.
const min_middle_deviations = 2.0

// A changeover's point visits a plateau's level if it's within this share of the tolerance.
const visit_share = 0.5

// A plateau that returns to the other's level is only a blip, unless it has this many points.
const min_points_before_return = 5

// Flips between the two levels are counted over this many points on each side. Besides those of one
// odd revision, one flip is allowed for each `points_per_flip` of them.
const flip_radius = 64
const points_per_flip = 32

// ## Numbers that follow from allowing one odd revision

const flips_of_odd_revision = 2  // One takes it to the other level, and one back.
const points_in_a_return = 2     // One point alone may be that revision.

// ## The search

// `logs` is the medians' logarithms on one side, in order away from the other. `nearest` is the
// points that may be a plateau, and `level` is their median's logarithm.
type Side { logs: [F64], nearest: [Point], level: F64 }

fn Side.new(logs: [F64], nearest: [Point]) -> Side {
  Side { logs, nearest, level: median_of_three(logs) }
}

// Takes the points, their medians' logarithms and the noise over all of them. Returns the plainest
// proposals first.
pub fn propose(points: [Point], logs: [F64], typical_noise: F64) -> List<Proposal> {
  // This rules out nearly every place at once.
  trusted_noise = if logs.size > max_short_series_points { typical_noise } else { min_noise }
  min_height = min_height_deviations * trusted_noise

  backward = logs.reversed()
  var found = List<(F64, Proposal)>()
  for cut in min_points..=logs.size - min_points {
    earlier = Side(backward[logs.size - cut..], points[..cut].last_items(min_points))
    for resume in cut..=min(cut + max_changeover_points, logs.size - min_points) {
      if (median_of_three(logs[resume..]) - earlier.level).abs() < min_height { continue }

      later = Side(logs[resume..], points[resume..].first_items(min_points))
      between = logs[cut..resume]
      deviation = noise_if_plain(earlier, between, later) else continue
      has_middle_level = holds_middle_level(between, earlier, later, deviation)

      // A longer changeover is only better if it leaves plateaus that are so much the quieter.
      cost = deviation * F64(between.size + 1)
      found.push((cost, Proposal { cut, resume, plateau_noise: deviation, has_middle_level }))
    }
  }

  found.sorted_by(((cost, _)) => cost).map(((_, proposal)) => proposal)
}

// Returns the sides' noise, if both begin with a plateau and those are far too far apart for that
// noise to explain. The cheap tests come first.
fn noise_if_plain(earlier: Side, between: [F64], later: Side) -> F64? {
  height = (later.level - earlier.level).abs()
  tolerance = tolerance_share * height
  mean_variance = ((try earlier.variance(tolerance)) + (try later.variance(tolerance))) / 2.0
  scatter = max(mean_variance.sqrt(), min_noise)

  var max_noise = height / min_separation(earlier, between.size, later, tolerance)
  if not between.is_empty() {
    offset =
      min((between[0] - earlier.level).abs(), (between[between.size - 1] - later.level).abs())
    max_noise = min(max_noise, offset / min_end_deviations)
  }

  if scatter > max_noise or comes_and_goes(earlier, between, later, tolerance) { return none }

  typical = noise.beside(earlier.logs, later.logs)
  if typical > max_noise or scatter > max_scatter * typical { return none }
  max(scatter, typical)
}

// How many standard deviations apart the plateaus must be. Short sides need many more, unless their
// runs agree too and so show that the machine is quiet.
fn min_separation(earlier: Side, between_count: Size, later: Side, tolerance: F64) -> F64 {
  unsteady_count = earlier.unsteady_count(tolerance) + later.unsteady_count(tolerance)
  doubt = if unsteady_count <= max_unsteady_points { steady_doubt } else { unsteady_doubt }
  shortness = 1.0 / F64(earlier.logs.size).powi(2) + 1.0 / F64(later.logs.size).powi(2)
  base_separation + separation_per_changeover_point * F64(between_count) + doubt * shortness
}

// Whether a changeover has three points in a row that agree, away from both sides' levels.
fn holds_middle_level(between: [F64], earlier: Side, later: Side, deviation: F64) -> Bool {
  for at in 0..=between.size - min_points {
    level = median_of_three(between[at..])
    offset = min((level - earlier.level).abs(), (level - later.level).abs())
    if offset > min_middle_deviations * deviation
        and between[at..at + min_points].all(log => (log - level).abs() < max_scatter * deviation) {
      return true
    }
  }

  false
}

fn Side.unsteady_count(self, tolerance: F64) -> Int {
  @nearest.count(point => point.timings.size == 1 or point.spread() >= tolerance)
}

// The variance of the plateau that this side begins with, if it does. One odd revision may be among
// its three points.
fn Side.variance(self, tolerance: F64) -> F64? {
  if not @has(@logs[0], tolerance) { return none }
  if @has(@logs[1], tolerance) and @has(@logs[2], tolerance) {
    return variance_of(@logs[0], @logs[1], @logs[2])
  }

  second = if @has(@logs[1], tolerance) { @logs[1] } else { @logs[2] }
  third = try @logs.get(min_points)
  if @has(second, tolerance) and @has(third, tolerance) {
    variance_of(@logs[0], second, third)
  } else {
    none
  }
}

fn Side.has(self, log: F64, tolerance: F64) -> Bool { (log - @level).abs() < tolerance }

// Whether the benchmark just visits one of the levels, or keeps flipping between them.
fn comes_and_goes(earlier: Side, between: [F64], later: Side, tolerance: F64) -> Bool {
  if earlier.is_blip(later.level, tolerance) or later.is_blip(earlier.level, tolerance) {
    return true
  }

  // A landing and its revert are only a changeover if one of the sides outlasts such visits.
  if max(earlier.logs.size, later.logs.size) < min_points_before_return
      and earlier.is_visited_by(between, tolerance)
      and later.is_visited_by(between, tolerance) {
    return true
  }

  flip_count =
    earlier.flip_count(later.level, tolerance) + later.flip_count(earlier.level, tolerance)
  point_count = min(earlier.logs.size, flip_radius) + min(later.logs.size, flip_radius)
  flip_count > flips_of_odd_revision + point_count / points_per_flip
}

fn Side.is_visited_by(self, between: [F64], tolerance: F64) -> Bool {
  between.count(log => (log - @level).abs() < visit_share * tolerance) >= min_points
}

// Whether this side returns to the other level too soon. One point there isn't a return, but it
// counts against the plateau, or a cluster of outliers could pass for one.
fn Side.is_blip(self, other_level: F64, tolerance: F64) -> Bool {
  var held = 0, returned = 0
  for log in @logs.first_items(noise.radius) {
    if @has(log, tolerance) { held += 1 }
    if (log - other_level).abs() < tolerance { returned += 1 }
    if held - returned == min_points_before_return { return false }
    if returned == points_in_a_return { return true }
  }

  false
}

// How often this side goes straight from one level to the other.
fn Side.flip_count(self, other_level: F64, tolerance: F64) -> Int {
  (low, high) = (min(@level, other_level), max(@level, other_level))
  var count = 0
  for at in 1..min(@logs.size, flip_radius) {
    (a, b) = (@logs[at - 1], @logs[at])
    if (min(a, b) - low).abs() < tolerance and (max(a, b) - high).abs() < tolerance { count += 1 }
  }

  count
}

// Takes the first three.
fn median_of_three(logs: [F64]) -> F64 {
  max(min(logs[0], logs[1]), min(max(logs[0], logs[1]), logs[2]))
}

// The sample variance. For n values, the squared differences of all pairs add up to n(n - 1) times
// it.
fn variance_of(a: F64, b: F64, c: F64) -> F64 {
  ((a - b).powi(2) + (b - c).powi(2) + (c - a).powi(2)) / 6.0
}
