// A stray has no say in what's listed, and any other outlier has little.
import ../client { Server }
import ../draws { Drift, EdgeSize, Jitter, NoisePercent, SignedPercent, drifted }
import ../lab { Habit, Machine, history, runs_at, stretches }
import ../series { Point }
import ../step_checks { outlines_of }
import ../steps { find }
import ../stray_model { points_of, runs_of, strays_in, without_strays }
import ../values { Nanos }

// ## Strays

const creep: List<Nanos> = [
  991, 1012, 1027, 1005, 1024, 1005, 1007, 1003, 1036, 1041,
  1061, 1054, 1036, 1068, 1057, 1072, 1077, 1057, 1087, 1067,
]

test "a stray doesn't turn a creep into a slowdown" {
  stray = each([], runs_at(105, [2000]), runs_at(110, [2000]), runs_at(45, [500]))
  server = Server(history(creep, run_count: 1, first: 0) + stray)
  expect server.ask("SLOWDOWNS") == ["OK 0"]
  expect server.ask("NEXT ada") == ["OK 0"]
}

test "a stray at a short new level doesn't take the slowdown away, and counts in MEDIANS" {
  var server = Server(history(stretches([(1000, 9), (1200, 3)]), run_count: 1, first: 0))
  expect server.listed() is [step] and step.line == "STEP parse 71..100 1000 1200 +20.0%"
  without_stray = server.ask("SLOWDOWNS")

  server.add(runs_at(100, [2000]))
  expect server.ask("SLOWDOWNS") == without_stray
  expect server.ask("MEDIANS ada parse").has("100 1600 2")
}

test "a stray at a revision of its own doesn't take a slowdown away" {
  stray = each([], runs_at(15, [2000]))
  server = Server(history(stretches([(1000, 5), (1200, 3)]), first: 0) + stray)
  expect server.listed() is [step] and step.line == "STEP parse 41..50 1000 1200 +20.0%"
}

test "a stray that overshoots stays in the range, and its revision counts as tested" {
  var points = history(stretches([(1000, 21), (2000, 19)]), run_count: 3, first: 0, spacing: 1)
  points[20].timings = [3000]
  server = Server(points)
  expect server.ask("SLOWDOWNS")
    == ["OK 2", "GROUP ada 20..21 rerun 20", "STEP parse 20..21 1000 2000 +100.0%"]
  expect server.ask("NEXT ada") == ["OK 1", "parse 20"]
}

test "three slow runs bear each other out" {
  server = Server(history(stretches([(1000, 20), (2000, 3)]), run_count: 1, first: 0))
  expect server.listed() is [step] and step.line == "STEP parse 181..210 1000 2000 +100.0%"
}

// Short sides, small jumps and creeps put many of these series on the edge of having a step.
test "a series lists the same steps with one stray as without it, wherever that is" (
  seed: Int,
  habit: Habit,
  sides: (EdgeSize, EdgeSize),
  jump: SignedPercent,
  drift: Drift,
  noise: NoisePercent,
) {
  size = sides.0 + sides.1
  var machine = Machine(seed, F64(noise) / 100.0, habit)
  var runs = runs_of(machine.sample(size, revision => {
    drifted(drift, revision) * (if revision > 10 * sides.0 { 1.0 + F64(jump) / 100.0 } else { 1.0 })
  }))

  while not strays_in(runs).is_empty() { runs = without_strays(runs) }
  expected = outlines_of(points_of(runs))

  // These are the measured revisions, one in each gap, and one past each end.
  for revision in 5..=10 * size + 5 by 5 {
    for nanos in [1, 750_000, 1_350_000, 1_000_000_000] {
      with_stray = runs + [(revision, nanos)]
      if strays_in(with_stray) != [(revision, nanos)] { continue }

      points = points_of(with_stray)
      expect outlines_of(points) == expected

      steps = find(points)
      expect not steps.any(step => step.can_follow(:untested(revision)))
      expect steps.all(step => step.next != :untested(revision))
    }
  }
}

// ## Any outlier, stray or not

test "one outlying run can't hide a step, or push its culprit out of the range" {
  var timings = stretches([(1000, 8), (1200, 8)])
  timings[each(0..16)] = each(1, 1000, 1100, 1200, 1_000_000)
  steps = find(history(timings, run_count: 1))
  expect steps is [step] and step.range.last_good <= 80 and step.range.first_bad >= 90
}

test "no outlier makes a step among steady medians, however noisy their runs are" (
  runs: List<(Nanos, Jitter, Nanos)>,
  outliers: List<Nanos>,
) {
  var points = List<Point>()
  for at, (first, jitter, last) in runs {
    points.push(Point {
      revision: at,
      timings: [min(first, 10_000), 11_000 + jitter, max(last, 12_000)],
    })
  }

  if outliers.is_empty() { return }
  for at in 0..points.size {
    var changed = copy points
    changed[at].timings = outliers
    expect find(changed).is_empty()
  }
}

// The machine has outliers of its own, which this one may join.
test "in noise, one more outlier seldom makes a slowdown, wherever it is and however wild" {
  set_time_limit(120s)
  size = each(6, 12)
  noise = each(0.01, 0.05, 0.1)
  habit = each(Habit.all)
  var false_alarms = 0
  for seed in 0..3_000 {
    var machine = Machine(seed, noise, habit)
    points = machine.sample(size, _ => 1.0)
    if any at in 0..size {
      [1, 1_300_000, 1_000_000_000].any(nanos => is_slowdown_with(points, at, nanos))
    } {
      false_alarms += 1
    }
  }

  expect false_alarms <= 15
}

fn is_slowdown_with(take points: List<Point>, at: Size, outlier: Nanos) -> Bool {
  points[at].timings[0] = outlier
  find(points).any(step => step.direction() is :slower)
}
