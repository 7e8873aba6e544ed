// The numbers that the tests of the search draw at random.
import ./steps { Direction }
import ./values { Nanos }

// ## How many runs a revision has

pub type RunCount = Int where 1 <= it <= 4
pub type OddRunCount = Int where 1 <= it <= 60

// ## How many measured revisions a level lasts for

pub type EdgeSize = Int where 2 <= it <= 10  // Often on the edge of being long enough.
pub type StairSize = Int where 3 <= it <= 6
pub type LevelSize = Int where 3 <= it <= 20
pub type LastingSize = Int where 8 <= it <= 16
pub type LongSize = Int where 8 <= it <= 100

// ## How large a step is

pub type Percent = Int where 10 <= it <= 100
pub type SmallPercent = Int where 10 <= it <= 15
pub type LargePercent = Int where 20 <= it <= 200
pub type SignedPercent = Int where -30 <= it <= 30

// A step's two levels. The faster is 1000.
pub fn levels_for(direction: Direction, percent: Percent) -> (Nanos, Nanos) {
  if direction is :slower { (1000, 1000 + 10 * percent) } else { (1000 + 10 * percent, 1000) }
}

// ## Where a culprit is

pub type CulpritInOneGap = Int where 31 <= it <= 40
pub type CulpritInFourGaps = Int where 201 <= it <= 240

// ## The timings of a changeover

pub type StageTiming = Int where 1020 <= it <= 1960  // At least 2% from both 1000 and 2000.
pub type OddTiming = Int where 500 <= it <= 4000

// ## How timings vary without a step

pub type NoisePercent = Int where 0 <= it <= 4
pub type Jitter = Int where -100 <= it <= 100  // In nanoseconds.

// A run takes this many tenths as long as a warm one.
pub type Coldness = Int where 10 <= it <= 200
pub type Drift = Int where -30 <= it <= 30  // In hundredths of a percent for each ten revisions.

// How many times slower a revision is than revision 0.
pub fn drifted(drift: Drift, revision: Int) -> F64 {
  (F64(drift) * F64(revision) / 100_000.0).exp()
}
