import ./lab { Machine, single_runs }

fn ranges_of(points: [Point]) -> List<Text> { find(points).map(step => "{step.range}") }

// Three runs of each of the revisions 10, 20, 30 and so on.
fn triple_runs(timings: [Nanos]) -> List<Point> {
  single_runs(timings).map(point => Point { ..point, timings: List.filled(3, point.timings[0]) })
}

test "a range goes from just after the last good revision to the first bad one" {
  expect ranges_of(triple_runs([100, 101, 99, 120, 121, 119])) == ["31..40"]
  expect ranges_of(triple_runs([120, 121, 119, 100, 101, 99])) == ["31..40"]
}

test "a revision that's neither good nor bad stays in the range" {
  expect ranges_of(triple_runs([100, 100, 100, 100, 120, 144, 144, 144, 144])) == ["41..60"]
}

test "one run isn't enough to end a range" {
  expect ranges_of(single_runs([100, 101, 99, 120, 121, 119])) == ["21..50"]
}

test "each step has its own range" {
  points = triple_runs([100, 100, 100, 120, 120, 120, 120, 90, 90, 90])
  expect ranges_of(points) == ["31..40", "71..80"]
}

test "one outlying run can't hide a step, or push its culprit out of the range" {
  var timings: List<Nanos> = List.filled(8, 1000) + List.filled(8, 1200)
  timings[each(0..16)] = each(1, 1000, 1100, 1200, 1_000_000)
  steps = find(single_runs(timings))
  expect steps is [step] and step.range.last_good <= 80 and step.range.first_bad >= 90
}

test "in 5% noise with outliers, a range nearly always has the culprit" {
  slowness = each(1.12, 1.2, 1.5)
  var found = 0, missed = 0
  for seed in 0..1_000 {
    var machine = Machine(seed, 0.05)
    points = machine.sample(60, revision => if revision >= 305 { slowness } else { 1.0 })
    for step in find(points) {
      found += 1
      if not step.range.has(305) { missed += 1 }
    }
  }

  expect found >= 930
  expect missed <= 10
}

test "any series can be searched, and its ranges end on measured revisions" (
  stretches: List<(List<Nanos>, u8)>,
) {
  var points = List<Point>()
  for (timings, length) in stretches {
    if timings.is_empty() { continue }
    for _ in 0..length % 8 { points.push(Point { revision: 2 * points.size, timings }) }
  }

  for step in find(points) {
    expect step.range.last_good % 2 == 0 and step.range.first_bad % 2 == 0
  }
}

// Follows the suggestions for a series' one step, a run at a time. Returns its final range and the
// number of runs, or none if at some point there isn't just one step.
fn bisect(take points: List<Point>, run: fn(Int) -> Nanos) -> (Range, Int)? {
  for run_count in 0..1_000 {
    [step] = find(points) else return none
    next = step.next else return (step.range, run_count)
    revision = next.revision()
    expect step.range.has(revision)

    at = points.partition_point(point => point.revision < revision)
    expect (points[at].revision == revision) == (next is :rerun(_))
    match next {
      :untested(_) => points.insert(at, Point { revision, timings: [run(revision)] })
      :rerun(_) => points[at].timings.push(run(revision))
    }
  }

  panic("the suggestions never end")
}

test "the suggestions find any culprit among a thousand revisions in 14 runs" {
  culprit = each(3_001..=4_000)
  points = single_runs([100, 100, 100, 120, 120, 120])
    .map(point => Point { ..point, revision: 100 * point.revision })
  outcome = bisect(points, revision => if revision >= culprit { 120 } else { 100 })
  expect outcome is some((range, run_count))
    and range == Range { last_good: culprit - 1, first_bad: culprit }
    and run_count <= 14
}

test "in 5% noise with outliers, the suggestions nearly always end at the culprit" {
  (slowness, expected_exact) = each((1.15, 950), (1.25, 980), (1.5, 990))
  var exact = 0, wrong = 0
  for seed in 0..1_000 {
    culprit = 301 + seed % 10
    var machine = Machine(seed, 0.05)
    points = machine.sample(60, revision => if revision >= culprit { slowness } else { 1.0 })
    outcome = bisect(points, revision => {
      machine.run(if revision >= culprit { slowness } else { 1.0 })
    })

    (range, _) = outcome else continue
    if range == Range { last_good: culprit - 1, first_bad: culprit } { exact += 1 }
    if not range.has(culprit) { wrong += 1 }
  }

  expect exact >= expected_exact
  expect wrong <= 10
}
