// Plain steps and their ranges. Each other rule of the search has a file in tests/.
import ./lab { Habit, Machine, history }
import ./mark_model { Model, Request }
import ./step_checks { ranges_of }

// ## Ranges

test "a range goes from just after the last good revision to the first bad one" {
  expect ranges_of(history([100, 101, 99, 120, 121, 119], run_count: 3)) == ["31..40"]
  expect ranges_of(history([120, 121, 119, 100, 101, 99], run_count: 3)) == ["31..40"]
}

test "a revision that's neither good nor bad stays in the range" {
  expect ranges_of(history([100, 100, 100, 100, 120, 144, 144, 144, 144], run_count: 3))
    == ["41..60"]
}

test "one run isn't enough to end a range" {
  expect ranges_of(history([100, 101, 99, 120, 121, 119], run_count: 1)) == ["21..50"]
}

test "each step has its own range" {
  points = history([100, 100, 100, 120, 120, 120, 120, 90, 90, 90], run_count: 3)
  expect ranges_of(points) == ["31..40", "71..80"]
}

test "any series can be searched, and its ranges end on measured revisions" (
  drawn: List<(List<Nanos>, u8)>,
) {
  var points = List<Point>()
  for (timings, length) in drawn {
    if timings.is_empty() { continue }
    for _ in 0..length % 8 { points.push(Point { revision: 2 * points.size, timings }) }
  }

  for step in find(points) {
    expect step.range.last_good % 2 == 0 and step.range.first_bad % 2 == 0
  }
}

// ## Rates in noise

test "a step is found once in 5% noise, and a smaller one takes more points" {
  (points_each_side, slowness, expected, expected_once) =
    each((3, 2.0, 750, 670), (10, 1.25, 930, 850), (60, 1.08, 930, 850), (200, 1.2, 990, 990))
  habit = each(Habit.all)
  var found = 0
  for seed in 0..1_000 {
    var machine = Machine(seed, 0.05, habit)
    points = machine.sample(2 * points_each_side, revision => {
      if revision > 10 * points_each_side { slowness } else { 1.0 }
    })

    if find(points) is [step] and step.direction() is :slower { found += 1 }
  }

  expect found >= if habit is :once { expected_once } else { expected }
}

test "in 5% noise with outliers, a range nearly always has the culprit" {
  slowness = each(1.12, 1.2, 1.5)
  habit = each(Habit.all)
  var found = 0, missed = 0
  for seed in 0..1_000 {
    var machine = Machine(seed, 0.05, habit)
    points = machine.sample(60, revision => if revision >= 305 { slowness } else { 1.0 })
    for step in find(points) {
      found += 1
      if not step.range.has(305) { missed += 1 }
    }
  }

  expect found >= if habit is :once { 850 } else { 930 }
  expect missed <= 10
}

// ## One step's advice, against a slow model

// What NOTES.md says to suggest, by trying every revision in the range.
fn plain_advice(points: [Point], location: Location, is_skipped: fn(Int) -> Bool) -> Suggestion? {
  middle = (location.likeliest.last_good + location.likeliest.first_bad) / 2
  var untested = List<Int>(), reruns = List<(Int, Int)>()
  for revision in location.range.last_good + 1..=location.range.first_bad {
    if is_skipped(revision) { continue }
    run_count = points.first_where(point => point.revision == revision)?.timings.size else 0
    if run_count == 0 { untested.push(revision) }
    if revision != location.range.first_bad and run_count < 20 {
      reruns.push((run_count, revision))
    }
  }

  if untested.min_by(it => ((it - middle).abs(), it)) is some(revision) {
    return :untested(revision)
  }

  (_, revision) = try reruns.min_by(((run_count, it)) => (run_count, (it - middle).abs(), it))
  :rerun(revision)
}

type Changeover = untested | good | bad | between | between_once | between_20_times

test "marks turn a step's advice to the best revision that's left, and change nothing else" (
  changeover: List<Changeover>,
  requests: List<Request>,
) {
  var runs: List<List<Nanos>> = List.filled(8, List.filled(3, 1000))
  for kind in changeover.first_items(8) {
    runs.push(match kind {
      :untested => []
      :good => [1000]
      :bad => [2000]
      :between => List.filled(3, 1400)
      :between_once => [1400]
      :between_20_times => List.filled(20, 1400)
    })
  }

  runs.grow_by(8, List.filled(3, 2000))
  var points = List<Point>()
  for revision, timings in runs {
    if not timings.is_empty() { points.push(Point { revision, timings }) }
  }

  findings = search(strays.leave_out(points))
  unmarked = find(points)
  var saved = marks.Marks(), model = Model()
  for request in requests {
    model.apply(edit saved, Request { ..request, machine: 0 })
    steps = find(points, saved.skips("m", "lex"))
    expect steps.size == unmarked.size
    for at, step in steps {
      location = findings[at].location
      next = plain_advice(points, location, revision => model.is_skipped("m", "lex", revision))
      is_blocked = next is none and plain_advice(points, location, _ => false) is not none
      expect step == Step { ..unmarked[at], next, is_blocked }
    }
  }
}
