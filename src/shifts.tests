import random
import ./lab { Habit, Machine, history }
import ./strays

fn levels(timings: [Nanos]) -> List<(Int, Int)> {
  find(history(timings, run_count: 1)).map(shift => (Int(shift.before), Int(shift.after)))
}

expect levels([]) == []
expect levels([100, 101, 99, 120, 121, 119]) == [(100, 120)]
expect levels([120, 121, 119, 100, 101, 99]) == [(120, 100)]
expect levels([100, 100, 100, 120, 120, 120, 150, 150, 150]) == [(100, 120), (120, 150)]

test "a shift has to be at least 2%" {
  expect levels(List.filled(9, 1000) + List.filled(9, 1019)) == []
  expect levels(List.filled(9, 1000) + List.filled(9, 1020)) == [(1000, 1020)]
}

test "a shift has to last for three measured revisions" {
  expect levels([100, 100, 100, 100, 100, 200, 200]) == []
  expect levels([100, 100, 200, 200, 200, 200, 200]) == []
  expect levels([100, 100, 100, 200, 200, 100, 100, 100]) == []
}

test "the fastest and the slowest timings can be compared" {
  slowest = 1_000_000_000_000_000
  expect levels([1, 1, 1, slowest, slowest, slowest]) == [(1, slowest)]
}

test "one outlying run is never a shift, wherever it is and however wild" {
  size = each(1..=12)
  var timings: List<Nanos> = List.filled(size, 1000)
  timings[each(0..size)] = each(1, 500, 1030, 1_000_000_000_000_000)
  expect levels(timings) == []
}

test "two outliers just before a shift aren't a level of their own" {
  timings: List<Nanos> = List.filled(20, 100) + [200, 200, 100] + List.filled(20, 130)
  expect levels(timings) == [(100, 130)]
}

// ## Rates on noisy series, each out of 1,000

fn count_of_1000(is_counted: fn(Int) -> Bool) -> Int {
  List.filled_by(1_000, seed => seed).count(is_counted)
}

// The program leaves the strays out first, which makes a series look quieter.
fn has_shift(points: [Point]) -> Bool { not find(strays.leave_out(points)).is_empty() }

test "noise alone seldom looks like a shift" {
  size = each(6, 10, 30, 300)
  noise = each(0.01, 0.1)
  habit = each(Habit.all)
  false_alarms = count_of_1000(seed => {
    var machine = Machine(seed, noise, habit)
    has_shift(machine.sample(size, _ => 1.0))
  })

  expect false_alarms <= 3
}

test "a benchmark that flips between two speeds seldom seems to shift" {
  slow_share = each(0.1, 0.3, 0.5)
  false_alarms = count_of_1000(seed => {
    var rng = random.new(seed)
    not levels(List.filled_by(100, _ => if rng.chance(slow_share) { 11 } else { 10 })).is_empty()
  })

  expect false_alarms <= 5
}

test "a steady drift of 20% is usually not taken for a shift" {
  noise = each(0.0, 0.01, 0.03, 0.05)
  habit = each(Habit.all)
  false_alarms = count_of_1000(seed => {
    var machine = Machine(seed, noise, habit)
    has_shift(machine.sample(100, revision => 1.0 + F64(revision) / 5_000.0))
  })

  expect false_alarms <= 200
}

test "a creep of 10% in 3% noise is taken for a shift about one time in three" {
  habit = each(Habit.all)
  false_alarms = count_of_1000(seed => {
    var machine = Machine(seed, 0.03, habit)
    has_shift(machine.sample(200, revision => 1.0 + F64(revision) / 20_000.0))
  })

  expect false_alarms <= 400
}

test "a sudden rise in noise is seldom taken for a shift" {
  quiet_size = each(100, 190)
  habit = each(Habit.all)
  false_alarms = count_of_1000(seed => {
    var quiet = Machine(seed, 0.01, habit), loud = Machine(1_000 + seed, 0.1, habit)
    has_shift(quiet.sample(quiet_size, _ => 1.0) + loud.sample(200, _ => 1.0)[quiet_size..])
  })

  expect false_alarms <= 80
}
