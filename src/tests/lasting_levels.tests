// A level that lasts gets its step in and its step out, and one that doesn't last gets neither.
import ../client { Server, expect_despite_noise }
import ../draws {
  LargePercent, LastingSize, Percent, RunCount, SmallPercent, StairSize, levels_for,
}
import ../lab { Habit, Machine, history, stretches }
import ../ranges { Range }
import ../step_checks { includes, outlines_of }
import ../steps { Direction, Step, find }
import ../values { Nanos }

// ## Levels that don't last

test "what doesn't last isn't listed" {
  timings = each(
    stretches([(1000, 50), (2000, 2), (1500, 2), (1000, 46)]),
    stretches(List.filled_by(100, i => (if i / 3 % 2 == 0 { 1000 } else { 1500 }, 1))),
  )

  expect_despite_noise(history(timings), server => server.lists_nothing())
}

test "a short series that goes by turns isn't taken for one changeover" {
  turns: List<(Nanos, Size)> = List.filled_by(each(5..=8), i => (1000 + 500 * (i % 2), 3))
  expect Server(history(stretches(turns))).ask("SLOWDOWNS") == ["OK 0"]
}

// ## Staircases

test "a middle level that lasts gives two steps" {
  points = history(stretches([(1000, 20), (1200, 3), (2000, 19)]), run_count: 3, first: 0)
  expect Server(points).ask("SLOWDOWNS") == [
    "OK 4",
    "GROUP ada 191..200 untested 195",
    "STEP parse 191..200 1000 1200 +20.0%",
    "GROUP ada 221..230 untested 225",
    "STEP parse 221..230 1200 2000 +66.7%",
  ]
}

test "six short levels in a row give five steps" {
  points = history(stretches(List.filled_by(6, i => (1000 * 2.pow(i), 3))), run_count: 3, first: 0)
  expect Server(points).listed().map(step => step.line) == [
    "STEP parse 21..30 1000 2000 +100.0%",
    "STEP parse 51..60 2000 4000 +100.0%",
    "STEP parse 81..90 4000 8000 +100.0%",
    "STEP parse 111..120 8000 16000 +100.0%",
    "STEP parse 141..150 16000 32000 +100.0%",
  ]

  expect_despite_noise(points, server => {
    server.listed().map(step => step.first) == [21, 51, 81, 111, 141]
      and server.listed().map(step => step.last) == [30, 60, 90, 120, 150]
  })
}

test "every step of a staircase is listed, however many there are" (
  direction: Direction,
  first_size: StairSize,
  stairs: List<(Percent, StairSize)>,
  run_count: RunCount,
) {
  var nanos: Nanos = 1_000_000_000
  var timings = List.filled(first_size, nanos), expected = List<Text>()
  for (percent, size) in stairs.first_items(16) {
    (before, after) = levels_for(direction, percent)
    next = nanos * after / before

    // With single runs, a range reaches one more measured revision on each side.
    spare = if run_count == 1 { 10 } else { 0 }
    range = Range {
      last_good: 10 * timings.size - spare,
      first_bad: 10 * timings.size + 10 + spare,
    }

    expected.push("{range} {nanos} {next}")
    nanos = next
    timings.grow_by(size, nanos)
  }

  expect outlines_of(history(timings, run_count)) == expected
}

// ## A small step near a larger one

// One run a revision. The 24 on each side of `middle` take their three timings by turns.
fn amid_turns(first: [Nanos], middle: [Nanos], last: [Nanos]) -> Server {
  timings = List.filled_by(24, i => first[i % 3]) + middle + List.filled_by(24, i => last[i % 3])
  Server(history(timings, run_count: 1))
}

test "a small slowdown after a large speedup is listed" {
  middle: List<Nanos> = [1030, 1030, 1030, 1000, 1030, 970, 1000, 1000]
  server = amid_turns([1530, 1500, 1470], middle, [1130, 1100, 1070])
  expect server.listed() is [slowdown] and slowdown.includes(321, 330)
  expect server.listed("SPEEDUPS") is [speedup] and speedup.includes(241, 250)
  expect server.work() is [("parse", _)]
}

test "a small slowdown before a large speedup is listed" {
  middle: List<Nanos> = [1160, 1070, 1110, 1080, 1090, 1040, 1110, 1100]
  server = amid_turns([970, 1000, 1030], middle, [670, 700, 730])
  expect server.listed() is [slowdown] and slowdown.includes(241, 250)
  expect server.listed("SPEEDUPS") is [speedup] and speedup.includes(321, 330)
}

test "a large slowdown doesn't take the blame for a small one after it" {
  middle: List<Nanos> = [980, 990, 970, 1010, 1000, 1010, 960, 990, 970, 950]
  server = amid_turns([670, 730, 700], middle, [1070, 1130, 1100])
  expect server.listed() is [large, small] and large.includes(241, 250) and small.includes(341, 350)
}

test "a large slowdown doesn't take the blame for a small one before it" {
  middle: List<Nanos> = [1120, 1120, 1090, 1070, 1080, 1070, 1080, 1060]
  server = amid_turns([1000, 1030, 970], middle, [1600, 1630, 1570])
  expect server.listed() is [small, large] and small.includes(241, 250) and large.includes(321, 330)
}

// ## The same in every arrangement, and its rates in noise

// Three levels in a row. Each step is how many times slower the next level is.
data TwoSteps { first: F64, second: F64, side_size: Size, middle_size: Size }

// Each step going each way, with either one first.
fn arrangements(small: F64, large: F64, side_size: Size, middle_size: Size) -> List<TwoSteps> {
  var all = List<TwoSteps>()
  for a in [small, 1.0 / small] {
    for b in [large, 1.0 / large] {
      all.push(TwoSteps { first: a, second: b, side_size, middle_size })
      all.push(TwoSteps { first: b, second: a, side_size, middle_size })
    }
  }

  all
}

fn TwoSteps.slowness(self) -> List<F64> {
  List.filled(@side_size, 1.0)
    + List.filled(@middle_size, @first)
    + List.filled(@side_size, @first * @second)
}

// Each of the two has a step of its own, which goes its way and has its whole gap.
fn TwoSteps.are_listed(self, steps: [Step]) -> Bool {
  [into, out] = steps else return false
  into.is_change_after(@side_size, @first)
    and out.is_change_after(@side_size + @middle_size, @second)
}

fn Step.is_change_after(self, point_count: Size, slowness: F64) -> Bool {
  (@direction() is :slower) == (slowness > 1.0)
    and includes(self, 10 * point_count + 1, 10 * point_count + 10)
}

fn TwoSteps.listed_of_1000(self, noise: F64, habit: Habit, outliers: (F64, F64)) -> Int {
  slowness = @slowness()
  var count = 0
  for seed in 0..1_000 {
    var machine = Machine(seed, noise, habit, outliers)
    points = machine.sample(slowness.size, revision => slowness[revision / 10 - 1])
    if @are_listed(find(points)) { count += 1 }
  }

  count
}

const no_outliers = (1.0, 1.0)

test "a level that lasts has its step in and its step out, however much larger one of them is" (
  small: SmallPercent,
  large: LargePercent,
  middle_size: LastingSize,
) {
  (small_step, large_step) = (1.0 + F64(small) / 100.0, 1.0 + F64(large) / 100.0)
  for two in arrangements(small_step, large_step, 24, middle_size) {
    slowness = two.slowness()
    for phase in 0..3 {
      // The runs are 3% fast, exact and 3% slow by turns.
      timings: List<Nanos> = List.filled_by(slowness.size, i => {
        nanos = slowness[i] * F64(970_000 + 30_000 * ((i + phase) % 3))
        nanos.to_int() else panic("a timing is finite")
      })

      expect two.are_listed(find(history(timings, run_count: 1)))
    }
  }
}

test "in 3% noise, a 10% step near a larger one is nearly always listed, and so is that one" {
  set_time_limit(120s)
  (middle_size, expected) = each((8, 900), (10, 950), (12, 950))
  large = each(1.25, 1.5, 3.0)
  for two in arrangements(1.1, large, 30, middle_size) {
    expect two.listed_of_1000(0.03, :once, no_outliers) >= expected
  }
}

test "with outliers too, both of those steps are usually listed, however many runs there are" {
  set_time_limit(120s)
  habit = each(Habit.all)
  for two in arrangements(1.1, 1.5, 30, 10) {
    expect two.listed_of_1000(0.03, habit, outliers: (1.0, 3.0)) >= 890
  }
}

test "in 1% noise, a 3% step near one of 20% is nearly always listed, and so is that one" {
  for two in arrangements(1.03, 1.2, 30, 10) {
    expect two.listed_of_1000(0.01, :twice, no_outliers) >= 980
  }
}
