// When a benchmark goes from one level to another in stages, every stage is in a range.
// detours.tests has the changeovers that go beyond a level, or back.
import ../client { Server, expect_despite_noise }
import ../draws { CulpritInFourGaps, CulpritInOneGap, RunCount, StageTiming }
import ../lab { Habit, Machine, history, runs_at, stretches }
import ../series { Point }
import ../step_checks { is_in_a_range, ranges_of, settle }
import ../steps { Direction, find }
import ../values { Nanos }

// ## Two stages

// Three runs each of the revisions 0, 10, 20 and so on to 410. `middle` is at 200 and 210.
fn two_stages(before: Nanos, middle: Nanos, after: Nanos) -> List<Point> {
  history(stretches([(before, 20), (middle, 2), (after, 20)]), run_count: 3, first: 0)
}

test "a short middle level stays in the range, whichever level it's nearer" {
  (middle, next) = each((1020, 215), (1200, 215), (1800, 195), (1960, 195))
  expect Server(two_stages(1000, middle, 2000)).ask("SLOWDOWNS")
    == ["OK 2", "GROUP ada 191..220 untested {next}", "STEP parse 191..220 1000 2000 +100.0%"]
}

test "a short middle level stays in a speedup's range" {
  expect Server(two_stages(2000, 1800, 1000)).ask("SPEEDUPS")
    == ["OK 2", "GROUP ada 191..220 untested 215", "STEP parse 191..220 2000 1000 -50.0%"]
}

test "a short middle level stays in its group's range" {
  var server = Server(two_stages(1000, 1200, 2000))
  server.add(two_stages(100, 100, 300), "link")
  expect server.ask("SLOWDOWNS") == [
    "OK 3",
    "GROUP ada 191..220 untested 215",
    "STEP link 211..220 100 300 +200.0%",
    "STEP parse 191..220 1000 2000 +100.0%",
  ]
}

test "two culprits in a row share a range" {
  timings = stretches([(1000, 20), (1200, 1), (2000, 19)])
  expect Server(history(timings, run_count: 3, first: 0, spacing: 1)).ask("SLOWDOWNS")
    == ["OK 2", "GROUP ada 20..21 rerun 20", "STEP parse 20..21 1000 2000 +100.0%"]
}

test "one odd run of three isn't a middle level" {
  var points = two_stages(1000, 2000, 2000)
  points[19].timings[0] = 1200
  expect Server(points).ask("SLOWDOWNS")
    == ["OK 2", "GROUP ada 191..200 untested 195", "STEP parse 191..200 1000 2000 +100.0%"]
}

// ## Any number of stages

// Goes between 1000 and 2000 by way of `middle`, which starts at revision 210.
fn staged(direction: Direction, middle: [StageTiming], run_count: RunCount) -> List<Point> {
  var timings: List<Nanos> = List.filled(20, 1000)
  for nanos in middle { timings.push(nanos) }
  timings.grow_by(20, 2000)
  if direction is :faster { timings.reverse() }
  history(timings, run_count)
}

test "a range goes from the old level to the new, whatever two revisions are between them" (
  direction: Direction,
  first: StageTiming,
  second: StageTiming,
) {
  expect ranges_of(staged(direction, [first], 3)) == ["201..220"]
  expect ranges_of(staged(direction, [first, second], 3)) == ["201..230"]
}

test "one odd run can't push either stage out of the range" (
  direction: Direction,
  middle: StageTiming,
  run_count: RunCount,
) {
  for at in 18..24 {
    for stray in [1, 1000, 1400, 2000, 1_000_000] {
      var points = staged(direction, [middle, middle], run_count)
      points[at].timings[0] = stray
      steps = find(points)
      for revision in [201, 210, 221, 230] { expect is_in_a_range(steps, revision) }
    }
  }
}

test "however many stages a change has, each is in a range" (
  direction: Direction,
  middle: List<StageTiming>,
  run_count: RunCount,
) {
  points = staged(direction, middle.first_items(10).sorted(), run_count)
  steps = find(points)
  for at in 1..points.size {
    // Timings that are 5% apart can't both be within 2% of one level.
    (earlier, later) = (points[at - 1].median(), points[at].median())
    if 100 * max(earlier, later) < 105 * min(earlier, later) { continue }
    for revision in points[at - 1].revision + 1..=points[at].revision {
      expect is_in_a_range(steps, revision)
    }
  }
}

test "the stages between two short levels don't pass for noise" {
  points = staged(:slower, [1020, 1020, 1020, 1460, 1533, 1557], 2)
  expect ranges_of(points) == ["201..210", "231..270"]
}

test "the stages of a long changeover don't pass for noise" {
  points = staged(:faster, [1020, 1034, 1537, 1614, 1636, 1658, 1703, 1726], 2)
  expect ranges_of(points) == ["201..240", "251..290"]
}

test "a step isn't hidden because just one run is at its short level" {
  steps = find(staged(:faster, [1020, 1103, 1155, 1155], 1))
  for revision in 201..=250 { expect is_in_a_range(steps, revision) }
}

// ## Following the advice

test "doing as NEXT says finds the culprits of both stages" {
  var server = Server(two_stages(1000, 1200, 2000))
  for _ in 191..220 {
    [("parse", revision)] = server.work() else break
    nanos: Nanos = if revision < 195 { 1000 } else if revision < 211 { 1200 } else { 2000 }
    server.add(runs_at(revision, List.filled(3, nanos)))
  }

  expect server.ask("NEXT ada") == ["OK 0"]
  expect server.ask("SLOWDOWNS") == [
    "OK 4",
    "GROUP ada 195..195 settled",
    "STEP parse 195..195 1000 1200 +20.0%",
    "GROUP ada 211..211 settled",
    "STEP parse 211..211 1200 2000 +66.7%",
  ]
}

test "doing as NEXT says doesn't erase a doubling, when the answers are between its levels" {
  doubling = history(stretches([(1000, 3), (2000, 3)]))
  expect Server(doubling).ask("NEXT ada") == ["OK 1", "parse 35"]

  points = doubling + runs_at(35, [1600, 1600]) + runs_at(32, [1300, 1300])
  expect Server(points).listed() is [exact] and exact.line == "STEP parse 31..40 1000 2000 +100.0%"
  expect_despite_noise(points, server => {
    server.listed() is [step]
      and step.includes(31, 40)
      and step.goes(1000, 2000)
      and server.work() is [("parse", 31 | 33 | 34 | 36..=39)]
  })
}

test "the suggestions end at both culprits, or at one range if they're under three apart" (
  a: CulpritInFourGaps,
  b: CulpritInFourGaps,
  middle: StageTiming,
  run_count: RunCount,
) {
  (first, second) = (min(a, b), max(a, b))
  var truth: List<Nanos> = List.filled(first, 1000)
  truth.grow_to(second, middle)
  truth.grow_to(440, 2000)

  points = history(List.filled_by(44, i => truth[10 * i]), run_count, first: 0)
  settled = settle(points, revision => List.filled(run_count, truth[revision]))
  expect settled.ranges().join(" ")
    == if second - first < 3 { "{first}..{second}" } else { "{first}..{first} {second}..{second}" }
}

test "doing as suggested never loses a doubling that came in stages, amid however few revisions" (
  a: CulpritInOneGap,
  b: CulpritInOneGap,
  c: CulpritInOneGap,
  run_count: RunCount,
) {
  levels: List<Nanos> = [1000, 1300, 1600, 2000]
  settled = settle(history([1000, 1000, 1000, 2000, 2000, 2000], run_count), revision => {
    List.filled(run_count, levels[[a, b, c].count(rise => rise <= revision)])
  })

  for rise in [a, b, c] { expect is_in_a_range(settled.steps, rise) }
}

test "in 1% noise with outliers, the suggestions nearly always keep both culprits" {
  set_time_limit(120s)
  (middle, run_count) = each((1.2, 3), (1.8, 1))
  habit = each(Habit.all)
  var exact = 0, wrong = 0
  for seed in 0..1_000 {
    first = 201 + seed % 10
    second = first + 10
    truth = List.filled(first, 1.0) + List.filled(10, middle) + List.filled(220, 2.0)

    var machine = Machine(seed, 0.01, habit)
    points = machine.sample(42, revision => truth[revision])
    settled =
      settle(points, revision => { List.filled_by(run_count, _ => machine.run(truth[revision])) })

    if settled.ranges() == ["{first}..{first}", "{second}..{second}"] { exact += 1 }
    if not [first, second].all(culprit => is_in_a_range(settled.steps, culprit)) { wrong += 1 }
  }

  expect wrong <= 10
  expect exact >= 950
}
