// Proposes the places where a series plainly goes from one plateau to another, perhaps by way of a
// few odd points.
//
// Noise is usually estimated from all the jumps between neighbors, so several real changes that are
// close together pass for noise themselves. Two plateaus show how much there really is.
import ./noise { min_noise }
import ./proposals { Proposal, min_points }
import ./series { Point }

const max_changeover_points = 12

// A point is with a plateau if it's within this share of the height between the two.
const reach_share = 0.25

// A plateau's points are scattered by at most this many times the noise around it.
const max_scatter = 4.0

// A changeover's ends are at least this many standard deviations off their plateaus.
const min_end_deviations = 3.0

// A changeover may have a level of its own if that's this many standard deviations off both
// plateaus. It's low because a long level is clear at that distance, and its shifts are still
// judged.
const min_middle_deviations = 2.0

// A plateau that returns to the other's level is only a blip, unless it has this many points.
const min_return_points = 5

// Flips between the two levels are counted over this many points on each side.
const flip_radius = 64

// `logs` is the medians' logarithms on one side, in order away from the other. `nearest` is the
// points that may be a plateau, and `level` is their median's logarithm.
type Side { logs: [F64], nearest: [Point], level: F64 }

fn Side.new(logs: [F64], nearest: [Point]) -> Side { Side { logs, nearest, level: middle(logs) } }

// Takes the points, their medians' logarithms and the noise over all of them. Returns the plainest
// proposals first.
pub fn propose(points: [Point], logs: [F64], typical_noise: F64) -> List<Proposal> {
  // This rules out nearly every place at once. A short series' noise may be its changeover's.
  min_height = 3.0 * (if logs.size > 4 * max_changeover_points { typical_noise } else { min_noise })

  backward = logs.reversed()
  var found = List<(F64, Proposal)>()
  for cut in min_points..=logs.size - min_points {
    earlier = Side(backward[logs.size - cut..], points[..cut].last_items(min_points))
    for resume in cut..=min(cut + max_changeover_points, logs.size - min_points) {
      if (middle(logs[resume..]) - earlier.level).abs() < min_height { continue }

      later = Side(logs[resume..], points[resume..].first_items(min_points))
      between = logs[cut..resume]
      deviation = noise_if_plain(earlier, between, later) else continue
      has_middle_level = has_plateau(between, earlier, later, deviation)

      // A longer changeover is only better if it leaves plateaus that are so much the quieter.
      cost = deviation * F64(between.size + 1)
      found.push((cost, Proposal { cut, resume, noise: deviation, has_middle_level }))
    }
  }

  found.sorted_by(((cost, _)) => cost).map(((_, proposal)) => proposal)
}

// Returns the sides' noise, if both begin with a plateau and those are far too far apart for that
// noise to explain. The cheap tests come first.
fn noise_if_plain(earlier: Side, between: [F64], later: Side) -> F64? {
  height = (later.level - earlier.level).abs()
  reach = reach_share * height
  variance = ((try earlier.variance(reach)) + (try later.variance(reach))) / 2.0
  scatter = max(variance.sqrt(), min_noise)

  var max_noise = height / min_deviations(earlier, between.size, later, reach)
  if not between.is_empty() {
    offset =
      min((between[0] - earlier.level).abs(), (between[between.size - 1] - later.level).abs())
    max_noise = min(max_noise, offset / min_end_deviations)
  }

  if scatter > max_noise or comes_and_goes(earlier, between, later, reach) { return none }

  typical = noise.beside(earlier.logs, later.logs)
  if typical > max_noise or scatter > max_scatter * typical { return none }
  max(scatter, typical)
}

// How many standard deviations apart the plateaus must be. A few points can agree by chance, so
// short sides need many more, unless their runs agree too and so show that the machine is quiet.
// Each point that's left out between them is one more chance.
fn min_deviations(earlier: Side, between_count: Size, later: Side, reach: F64) -> F64 {
  unsteady_count = earlier.unsteady_count(reach) + later.unsteady_count(reach)
  doubt = if unsteady_count <= 1 { 36.0 } else { 104.0 }
  shortness = 1.0 / F64(earlier.logs.size).powi(2) + 1.0 / F64(later.logs.size).powi(2)
  5.0 + F64(between_count) / 4.0 + doubt * shortness
}

// Whether a changeover has three points in a row that agree, away from both sides' levels.
fn has_plateau(between: [F64], earlier: Side, later: Side, deviation: F64) -> Bool {
  for at in 0..=between.size - min_points {
    level = middle(between[at..])
    offset = min((level - earlier.level).abs(), (level - later.level).abs())
    if offset > min_middle_deviations * deviation
        and between[at..at + min_points].all(log => (log - level).abs() < max_scatter * deviation) {
      return true
    }
  }

  false
}

fn Side.unsteady_count(self, reach: F64) -> Int {
  @nearest.count(point => point.timings.size == 1 or point.spread() >= reach)
}

// The variance of the plateau that this side begins with, if it does. One odd revision may be among
// its three points.
fn Side.variance(self, reach: F64) -> F64? {
  if not @has(@logs[0], reach) { return none }
  if @has(@logs[1], reach) and @has(@logs[2], reach) {
    return variance_of(@logs[0], @logs[1], @logs[2])
  }

  second = if @has(@logs[1], reach) { @logs[1] } else { @logs[2] }
  third = try @logs.get(min_points)
  if @has(second, reach) and @has(third, reach) {
    variance_of(@logs[0], second, third)
  } else {
    none
  }
}

fn Side.has(self, log: F64, reach: F64) -> Bool { (log - @level).abs() < reach }

// Whether the benchmark just visits one of the levels, or keeps flipping between them. One odd
// revision makes two flips, and a long stretch may have a few.
fn comes_and_goes(earlier: Side, between: [F64], later: Side, reach: F64) -> Bool {
  if earlier.is_blip(later.level, reach) or later.is_blip(earlier.level, reach) { return true }

  // A landing and its revert are only a changeover if one of the sides outlasts such visits.
  if max(earlier.logs.size, later.logs.size) < min_return_points
      and earlier.is_visited_by(between, reach)
      and later.is_visited_by(between, reach) {
    return true
  }

  flip_count = earlier.flip_count(later.level, reach) + later.flip_count(earlier.level, reach)
  flip_count > 2 + (min(earlier.logs.size, flip_radius) + min(later.logs.size, flip_radius)) / 32
}

fn Side.is_visited_by(self, between: [F64], reach: F64) -> Bool {
  between.count(log => (log - @level).abs() < reach / 2.0) >= min_points
}

// It takes two points to return, since one may be an odd revision. But that one counts against the
// plateau, or a cluster of outliers could pass for one.
fn Side.is_blip(self, other_level: F64, reach: F64) -> Bool {
  var held = 0, returned = 0
  for log in @logs.first_items(noise.radius) {
    if @has(log, reach) { held += 1 }
    if (log - other_level).abs() < reach { returned += 1 }
    if held - returned == min_return_points { return false }
    if returned == 2 { return true }
  }

  false
}

// How often this side goes straight from one level to the other.
fn Side.flip_count(self, other_level: F64, reach: F64) -> Int {
  (low, high) = (min(@level, other_level), max(@level, other_level))
  var count = 0
  for at in 1..min(@logs.size, flip_radius) {
    (a, b) = (@logs[at - 1], @logs[at])
    if (min(a, b) - low).abs() < reach and (max(a, b) - high).abs() < reach { count += 1 }
  }

  count
}

// The median of the first three.
fn middle(logs: [F64]) -> F64 {
  max(min(logs[0], logs[1]), min(max(logs[0], logs[1]), logs[2]))
}

fn variance_of(a: F64, b: F64, c: F64) -> F64 {
  ((a - b).powi(2) + (b - c).powi(2) + (c - a).powi(2)) / 6.0
}
