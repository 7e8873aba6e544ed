// Decides whether a measured revision is at one of a shift's two levels.
part proofs/levels

import ./series { Point }
import ./shifts { Shift, differ_enough }
import ./values { Nanos }

// A timing is near a level if it's under this many standard deviations away.
const near_deviations = 3

// The logarithm of a ratio, in trillionths, so that proofs can compare it. Any two timings are
// under 35 whole units apart.
const unit = 1_000_000_000_000
type Distance = Int where 0 <= it <= 100 * unit

// Each level has its own noise, since a slowdown can change that too.
pub type Level {
  pub readonly nanos: Nanos,
  pub readonly is_slower: Bool,
  median_noise: Size,
  run_noise: Size,
}

// Takes one of the shift's levels, and the points on its side of the change.
pub fn Level.new(shift: Shift, nanos: Nanos, points: [Point]) -> Level {
  claim result.nanos == nanos and result.is_slower == (nanos == max(shift.before, shift.after))
  claim result.fits(points)

  medians = points.map(point => point.median())

  // A changeover can be most of a short side, and mustn't pass for that side's noise.
  side_noise = scatter(medians, nanos)
  median_noise = min(side_noise, to_distance(shift.typical_noise))
  proof less_noise_is_shown(medians, nanos, side_noise, median_noise)

  Level {
    nanos,
    is_slower: nanos == max(shift.before, shift.after),
    median_noise,
    run_noise: scatter(points.flat_map(point => point.timings), nanos),
  }
}

// The median alone wouldn't do, since one odd run of two can put it anywhere.
pub fn Level.has(self, point: Point) -> Bool {
  point.timings.any(nanos => @is_near(nanos, @run_noise))
    and 2 * point.timings.count(nanos => @is_reached(nanos, @run_noise)) > point.timings.size
    and @is_reached(point.median(), @median_noise)
}

// Whether a timing is near this level, or beyond it as seen from the other one.
fn Level.is_reached(self, nanos: Nanos, deviation: Size) -> Bool {
  (if @is_slower { nanos > @nanos } else { nanos < @nanos }) or @is_near(nanos, deviation)
}

fn Level.is_near(self, nanos: Nanos, deviation: Size) -> Bool {
  not differ_enough(nanos, @nanos) or distance(nanos, @nanos) < near_deviations * deviation
}

// Estimates a standard deviation from the median distance to the level. The jumps between neighbors
// would do less well on one side alone, since each outlier adds two of them.
fn scatter(timings: [Nanos], level: Nanos) -> Size {
  claim shows_noise(timings, level, result)

  distances = timings.map(nanos => distance(nanos, level)).sorted()
  half = (distances.size - 1) / 2
  deviation = distances[half] * 10_000 / 6_745  // Half of normal noise is within 0.6745 of one.
  prove distances[half..].count(far => 10_000 * far >= 6_745 * deviation) == distances.size - half
  deviation
}

fn distance(a: Nanos, b: Nanos) -> Distance {
  claim never panics

  to_distance((F64(a) / F64(b)).ln().abs())
}

fn to_distance(log: F64) -> Distance { (log * F64(unit)).to_int_clamped(0, 100 * unit) }

// ## What README.md means by "at a level", in terms of timings alone

// One run is near the level, and the median and most runs are near it or beyond it. `side` is the
// points that the level was taken from.
pub spec fn is_at_level(point: Point, level: Nanos, is_slower: Bool, side: [Point]) -> Bool {
  runs = side.flat_map(other => other.timings)
  point.timings.any(nanos => is_near_level(nanos, level, runs))
    and 2 * point.timings.count(nanos => reaches_level(nanos, level, is_slower, runs))
      > point.timings.size
    and reaches_level(point.middle(), level, is_slower, side.map(other => other.middle()))
}

spec fn reaches_level(nanos: Nanos, level: Nanos, is_slower: Bool, sample: [Nanos]) -> Bool {
  (if is_slower { nanos > level } else { nanos < level }) or is_near_level(nanos, level, sample)
}

// Under 2% or three standard deviations away. Half of normal noise is beyond 0.6745 of one.
spec fn is_near_level(nanos: Nanos, level: Nanos, sample: [Nanos]) -> Bool {
  100 * max(nanos, level) < 102 * min(nanos, level)
    or 2 * sample.count(other => 6_745 * distance(nanos, level) < 30_000 * distance(other, level))
      > sample.size
}
