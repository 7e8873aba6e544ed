// Proposes the places where a series plainly goes from one plateau to another.
//
// Noise is usually estimated from all the jumps between neighbors, so several real changes that are
// close together pass for noise themselves. Two plateaus show how much there really is.
import ./noise { min_noise }
import ./proposals { Proposal, min_points }
import ./series { Point }

// A point is with a plateau if it's within this share of the height between the two.
const reach_share = 0.25

// A plateau's points are scattered by at most this many times the noise around it.
const max_scatter = 4.0

// A plateau that returns to the other's level is only a blip, unless it has this many points.
const min_return_points = 5

// Flips between the two levels are counted over this many points on each side.
const flip_radius = 64

// `logs` is the medians' logarithms on one side, in order away from the other. `nearest` is the
// points that may be a plateau, and `level` is their median's logarithm.
type Side { logs: [F64], nearest: [Point], level: F64 }

fn Side.new(logs: [F64], nearest: [Point]) -> Side { Side { logs, nearest, level: middle(logs) } }

// Takes the points and their medians' logarithms. Returns the plainest proposals first.
pub fn propose(points: [Point], logs: [F64]) -> List<Proposal> {
  backward = logs.reversed()
  var found = List<(F64, Proposal)>()
  for cut in min_points..=logs.size - min_points {
    earlier = Side(backward[logs.size - cut..], points[..cut].last_items(min_points))
    later = Side(logs[cut..], points[cut..].first_items(min_points))
    deviation = noise_if_plain(earlier, later) else continue
    found.push((deviation, Proposal { cut, noise: deviation }))
  }

  found.sorted_by(((cost, _)) => cost).map(((_, proposal)) => proposal)
}

// Returns the sides' noise, if both begin with a plateau and those are far too far apart for that
// noise to explain. The cheap tests come first, since nearly every place fails them.
fn noise_if_plain(earlier: Side, later: Side) -> F64? {
  height = (later.level - earlier.level).abs()
  reach = reach_share * height
  variance = ((try earlier.variance(reach)) + (try later.variance(reach))) / 2.0
  scatter = max(variance.sqrt(), min_noise)
  max_noise = height / min_deviations(earlier, later, reach)
  if scatter > max_noise or comes_and_goes(earlier, later, reach) { return none }

  typical = noise.beside(earlier.logs, later.logs)
  if typical > max_noise or scatter > max_scatter * typical { return none }
  max(scatter, typical)
}

// How many standard deviations apart the plateaus must be. A few points can agree by chance, so
// short sides need many more, unless their runs agree too and so show that the machine is quiet.
fn min_deviations(earlier: Side, later: Side, reach: F64) -> F64 {
  unsteady_count = earlier.unsteady_count(reach) + later.unsteady_count(reach)
  doubt = if unsteady_count <= 1 { 36.0 } else { 104.0 }
  5.0 + doubt / F64(earlier.logs.size).powi(2) + doubt / F64(later.logs.size).powi(2)
}

fn Side.unsteady_count(self, reach: F64) -> Int {
  @nearest.count(point => point.timings.size == 1 or point.spread() >= reach)
}

// The variance of the plateau that this side begins with, if it does.
fn Side.variance(self, reach: F64) -> F64? {
  if not @logs[..min_points].all(log => (log - @level).abs() < reach) { return none }
  variance_of(@logs[0], @logs[1], @logs[2])
}

// Whether the benchmark just visits one of the levels, or keeps flipping between them. One odd
// revision makes two flips, and a long stretch may have a few.
fn comes_and_goes(earlier: Side, later: Side, reach: F64) -> Bool {
  if earlier.is_blip(later.level, reach) or later.is_blip(earlier.level, reach) { return true }

  flip_count = earlier.flip_count(later.level, reach) + later.flip_count(earlier.level, reach)
  flip_count > 2 + (min(earlier.logs.size, flip_radius) + min(later.logs.size, flip_radius)) / 32
}

// It takes two points to return, since one may be an odd revision.
fn Side.is_blip(self, other_level: F64, reach: F64) -> Bool {
  var held = 0, returned = 0
  for log in @logs.first_items(noise.radius) {
    if (log - @level).abs() < reach { held += 1 }
    if (log - other_level).abs() < reach { returned += 1 }
    if held == min_return_points { return false }
    if returned == 2 { return true }
  }

  false
}

// How often this side goes straight from one level to the other.
fn Side.flip_count(self, other_level: F64, reach: F64) -> Int {
  (low, high) = (min(@level, other_level), max(@level, other_level))
  var count = 0
  for at in 1..min(@logs.size, flip_radius) {
    (a, b) = (@logs[at - 1], @logs[at])
    if (min(a, b) - low).abs() < reach and (max(a, b) - high).abs() < reach { count += 1 }
  }

  count
}

// The median of the first three.
fn middle(logs: [F64]) -> F64 {
  max(min(logs[0], logs[1]), min(max(logs[0], logs[1]), logs[2]))
}

fn variance_of(a: F64, b: F64, c: F64) -> F64 {
  ((a - b).powi(2) + (b - c).powi(2) + (c - a).powi(2)) / 6.0
}
