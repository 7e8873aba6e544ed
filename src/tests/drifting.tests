// A drift doesn't hide a step, move it or turn it around. shifts.tests has how often a drift alone
// passes for a step.
import ../client { Server }
import ../draws { Drift, LongSize, Percent, drifted }
import ../lab { Habit, Machine, history }
import ../step_checks { ranges_of }
import ../steps { Direction, find }
import ../values { Nanos }

// Each of the revisions 0, 10, 20 and so on takes `drift` times as long as the one before, and
// revision 995 adds 10%.
fn drifting(drift: F64) -> Server {
  timings: List<Nanos> = List.filled_by(200, at => {
    nanos = 1e6 * drift.powi(at) * (if 10 * at >= 995 { 1.1 } else { 1.0 })
    nanos.to_int() else panic("a timing is finite")
  })

  Server(history(timings, run_count: 3, first: 0))
}

test "a slowdown in a benchmark that's getting faster isn't a speedup" {
  expect drifting(0.998).ask("SPEEDUPS") == ["OK 0"]
}

test "a drift doesn't hide a slowdown, or widen its range" {
  server = drifting(each(0.997, 0.998, 1.002))
  expect server.listed() is [step] and (step.first, step.last) == (991, 1000)
  expect server.ask("NEXT ada") == ["OK 1", "parse 995"]
}

test "however a benchmark drifts on each side, a jump is listed where it is and at its size" (
  direction: Direction,
  percent: Percent,
  earlier: (Drift, LongSize),
  later: (Drift, LongSize),
) {
  size = 1.0 + F64(percent) / 100.0
  jump = if direction is :slower { size } else { 1.0 / size }
  slowness = List.filled_by(earlier.1, i => drifted(earlier.0, 10 * (i - earlier.1)))
    + List.filled_by(later.1, i => jump * drifted(later.0, 10 * i))
  timings: List<Nanos> = slowness.map(ms => (1e6 * ms).to_int() else panic("a timing is finite"))

  // A side under 16 isn't cut back, so its nearest revision may be just off its level.
  (spare_before, spare_after) = (10 * Int(earlier.1 < 16), 10 * Int(later.1 < 16))
  last_good = 10 * earlier.1
  expect find(history(timings, run_count: 3)) is [step]
    and step.direction() == direction
    and last_good - spare_before <= step.range.last_good <= last_good
    and last_good + 10 <= step.range.first_bad <= last_good + 10 + spare_after
    and (step.size() / size - 1.0).abs() < 0.05
}

test "a long changeover isn't taken for a drift, so its steps add up to all of it" {
  stage_count = each(15, 20, 30)
  var timings: List<Nanos> = List.filled(80, 1000)
  for stage in 1..=stage_count { timings.push(1000 + 1000 * stage / (stage_count + 1)) }
  timings.grow_by(80, 2000)
  steps = find(history(timings, run_count: 3))
  expect [1000] + steps.map(step => Int(step.after)) == steps.map(step => Int(step.before)) + [2000]
}

test "the jump in a short series isn't taken for its drift" {
  earlier: List<Nanos> = List.filled_by(16, i => 10_000 + 15 * i)
  expect ranges_of(history(earlier + List.filled(8, 9_300), run_count: 3)) == ["161..170"]
}

// ## Rates in noise

test "in 1% noise with outliers, a drift seldom hides a 15% slowdown, or turns it around" {
  drift = each(-30, -20, -10, 30)
  habit = each(Habit.all)
  var found = 0, turned = 0
  for seed in 0..200 {
    var machine = Machine(seed, 0.01, habit)
    points = machine.sample(200, revision => {
      drifted(drift, revision) * (if revision >= 1005 { 1.15 } else { 1.0 })
    })

    for step in find(points) {
      if not step.range.has(1005) { continue }
      if step.direction() is :slower { found += 1 } else { turned += 1 }
    }
  }

  expect turned == 0
  expect found >= 186
}

test "outliers of 1.2 to 2 times seldom hide a 15% slowdown in a drift, however many runs there are" {
  habit = each(Habit.all)
  var found = 0
  for seed in 0..1_000 {
    var machine = Machine(seed, 0.01, habit, outliers: (1.2, 2.0))
    points = machine.sample(100, revision => {
      drifted(-30, revision) * (if revision >= 505 { 1.15 } else { 1.0 })
    })

    if find(points).any(step => step.direction() is :slower and step.range.has(505)) { found += 1 }
  }

  expect found >= 930
}
