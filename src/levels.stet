// Decides whether a measured revision is at one of a shift's two levels.
import sorted
import ./series { Point }
import ./shifts { Shift, differ_enough }
import ./values { Nanos }

// A timing is clear of a level's noise once it's this many standard deviations away.
const min_deviations = 3.0

// Each level has its own noise, since a slowdown can change that too.
pub type Level { nanos: Nanos, is_slower: Bool, median_noise: F64, run_noise: F64 }

// Takes one of the shift's levels, and the points on its side of the cut.
pub fn Level.new(shift: Shift, nanos: Nanos, points: [Point]) -> Level {
  Level {
    nanos,
    is_slower: nanos == max(shift.before, shift.after),

    // A changeover can be most of a short side, and mustn't pass for that side's noise.
    median_noise: min(scatter(points.map(point => point.median()), nanos), shift.typical_noise),
    run_noise: scatter(points.flat_map(point => point.timings), nanos),
  }
}

// The median alone wouldn't do, since one stray run of two can put it anywhere.
pub fn Level.has(self, point: Point) -> Bool {
  point.timings.any(nanos => @is_near(nanos, @run_noise))
    and 2 * point.timings.count(nanos => @is_reached(nanos, @run_noise)) > point.timings.size
    and @is_reached(point.median(), @median_noise)
}

// Whether a timing is near this level, or beyond it as seen from the other one.
fn Level.is_reached(self, nanos: Nanos, deviation: F64) -> Bool {
  (if @is_slower { nanos > @nanos } else { nanos < @nanos }) or @is_near(nanos, deviation)
}

fn Level.is_near(self, nanos: Nanos, deviation: F64) -> Bool {
  not differ_enough(nanos, @nanos) or distance(nanos, @nanos) < min_deviations * deviation
}

// Estimates a standard deviation from the median distance to the level. The jumps between neighbors
// would do less well on one side alone, since each outlier adds two of them.
fn scatter(timings: [Nanos], level: Nanos) -> F64 {
  var distances = timings.map(nanos => distance(nanos, level))
  middle = (distances.size - 1) / 2
  sorted.select_nth(edit distances, middle, (a, b) => a < b)
  distances[middle] / 0.6745
}

fn distance(a: Nanos, b: Nanos) -> F64 { (F64(a) / F64(b)).ln().abs() }
