// Which revision to run next, and whether doing so finds the culprit. skips.tests adds marks.
import random
import ../client { Server }
import ../lab { Habit, Machine, history, runs_at, stretches }
import ../step_checks { is_in_a_range, settle }
import ../values { Name }

// ## What NEXT says

test "NEXT leaves out a benchmark that already has a run of the group's untested revision" {
  var server = Server()
  server.add(history(stretches([(1000, 3), (1500, 3)])), "big")
  server.add(history(stretches([(1000, 3), (1200, 3)])) + runs_at(35, [1000]), "small")
  expect server.ask("SLOWDOWNS") == [
    "OK 3",
    "GROUP ada 31..40 untested 35",
    "STEP big 31..40 1000 1500 +50.0%",
    "STEP small 31..40 1000 1200 +20.0%",
  ]

  expect server.ask("NEXT ada") == ["OK 1", "big 35"]
  server.add(runs_at(35, [1000]), "big")
  expect server.ask("NEXT ada") == ["OK 2", "big 37", "small 37"]
}

test "NEXT leaves out a benchmark that got faster in the same range" {
  var server = Server(history(stretches([(1000, 3), (1200, 3)])))
  server.add(history(stretches([(2000, 3), (1000, 3)])), "lex")
  expect server.ask("SLOWDOWNS")
    == ["OK 2", "GROUP ada 31..40 untested 35", "STEP parse 31..40 1000 1200 +20.0%"]
  expect server.ask("NEXT ada") == ["OK 1", "parse 35"]
}

test "a settled slowdown doesn't put a small one in its group ahead of a large one" {
  var server = Server()
  for revision in [10, 20, 34] { server.add(runs_at(revision, [1000, 1000, 1000]), "huge") }
  for revision in [35, 50, 60] { server.add(runs_at(revision, [3000, 3000, 3000]), "huge") }
  server.add(history(stretches([(1000, 3), (1030, 3)]), run_count: 3), "tiny")
  server.add(history(stretches([(1000, 3), (2000, 3)]), run_count: 3, first: 110), "big")
  expect server.ask("NEXT ada") == ["OK 1", "big 135"]
}

test "of two equal slowdowns, NEXT works on the earlier" {
  var server = Server(history(stretches([(1000, 3), (1200, 3)]), first: 110))
  server.add(history(stretches([(500, 3), (600, 3)])), "zip")
  expect server.ask("SLOWDOWNS") == [
    "OK 4",
    "GROUP ada 31..40 untested 35",
    "STEP zip 31..40 500 600 +20.0%",
    "GROUP ada 131..140 untested 135",
    "STEP parse 131..140 1000 1200 +20.0%",
  ]

  expect server.ask("NEXT ada") == ["OK 1", "zip 35"]
}

test "in noise, NEXT names a revision in the range, which is untested while any there is" (
  seed: Int,
) {
  var machine = Machine(seed, 0.05), rng = random.new(seed), server = Server()
  var tested = Set<(Name, Int)>()
  benchmarks: List<Name> = ["0", "1", "2", "3"]
  for benchmark in benchmarks {
    for revision in 0..100 {
      if not rng.chance(0.3) { continue }
      server.add(runs_at(revision, [machine.run_numbered(benchmark, revision)]), benchmark)
      tested.add((benchmark, revision))
    }
  }

  for _ in 0..1_000 {
    work = server.work()
    expect work.is_empty() == not server.ask("SLOWDOWNS ada")
      .any(line => { line.contains("untested") or line.contains("rerun") })

    if work.is_empty() { return }

    steps = server.listed("SLOWDOWNS ada")
    for (benchmark, revision) in work {
      expect any step in steps {
        step.benchmark == benchmark
          and step.includes(revision, revision)
          and (not tested.has((benchmark, revision))
            or every other in step.first..=step.last { tested.has((benchmark, other)) })
      }

      server.add(runs_at(revision, [machine.run_numbered(benchmark, revision)]), benchmark)
      tested.add((benchmark, revision))
    }
  }

  panic("the work never ends")
}

// ## Following the suggestions

test "the suggestions find any culprit among a thousand revisions in 14 runs" {
  culprit = each(3_001..=4_000)
  points = history([100, 100, 100, 120, 120, 120], run_count: 1, first: 1_000, spacing: 1_000)
  settled = settle(points, revision => [if revision >= culprit { 120 } else { 100 }])
  expect settled.was_always_one_step
  expect settled.ranges() == ["{culprit}..{culprit}"]
  expect settled.round_count <= 14
}

test "in 5% noise with outliers, the suggestions nearly always end at the culprit" {
  set_time_limit(120s)
  (slowness, expected, expected_once) = each((1.15, 950, 900), (1.25, 980, 980), (1.5, 990, 990))
  habit = each(Habit.all)
  var exact = 0, wrong = 0
  for seed in 0..1_000 {
    culprit = 301 + seed % 10
    var machine = Machine(seed, 0.05, habit)
    points = machine.sample(60, revision => if revision >= culprit { slowness } else { 1.0 })
    settled = settle(points, revision => {
      [machine.run(if revision >= culprit { slowness } else { 1.0 })]
    })

    if not settled.was_always_one_step { continue }
    if settled.ranges() == ["{culprit}..{culprit}"] { exact += 1 }
    if not is_in_a_range(settled.steps, culprit) { wrong += 1 }
  }

  expect exact >= if habit is :once { expected_once } else { expected }
  expect wrong <= 10
}
