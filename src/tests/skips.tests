// Marks change the advice and NEXT, and nothing else. steps.tests also compares one step's advice
// with a slow model, since that needs the search's private results.
import random
import ../client { Server }
import ../lab { Machine, history, runs_at, stretches }
import ../values { Name }

const parse_step = "STEP parse 31..40 1000 1200 +20.0%"

test "the nearest revision that isn't skipped is suggested, on that machine alone" {
  var server = Server(history(stretches([(1000, 3), (1200, 3)])))
  server.add(history(stretches([(1000, 3), (1200, 3)])), machine: "other")
  server.mark("SKIP ada 35")
  expect server.ask("SLOWDOWNS ada") == ["OK 2", "GROUP ada 31..40 untested 34", parse_step]
  expect server.ask("NEXT ada") == ["OK 1", "parse 34"]

  server.mark("SKIP ada 33..34")
  expect server.ask("NEXT ada") == ["OK 1", "parse 36"]
  expect server.ask("NEXT other") == ["OK 1", "parse 35"]
}

test "a bisection goes around broken revisions, and is blocked until one is unskipped" {
  var server = Server(history(stretches([(1000, 3), (1200, 3)])))
  server.mark("SKIP ada 35..37")
  expect server.ask("NEXT ada") == ["OK 1", "parse 34"]
  server.add(runs_at(34, [1000, 1000]))
  expect server.ask("NEXT ada") == ["OK 1", "parse 38"]
  server.add(runs_at(38, [1200, 1200]))
  expect server.ask("SLOWDOWNS ada")[1] == "GROUP ada 35..38 blocked"
  expect server.ask("NEXT ada") == ["OK 0"]

  server.mark("UNSKIP ada 36")
  expect server.ask("NEXT ada") == ["OK 1", "parse 36"]
  expect server.ask("SKIPS ada") == ["OK 2", "35..35", "37..37"]
}

test "NEXT leaves out a benchmark for which the group's revision is skipped" {
  var server = Server(history(stretches([(1000, 3), (1200, 3)])))
  server.add(history(stretches([(1000, 3), (1500, 3)])), "lex")
  server.mark("SKIP ada 35 parse")
  expect server.ask("SLOWDOWNS ada")[1] == "GROUP ada 31..40 untested 35"
  expect server.ask("NEXT ada") == ["OK 1", "lex 35"]

  server.mark("SKIP ada 31..40 lex")
  expect server.ask("SLOWDOWNS ada")[1] == "GROUP ada 31..40 untested 34"
  expect server.ask("NEXT ada") == ["OK 1", "parse 34"]

  server.mark("SKIP ada 31..40 parse")
  expect server.ask("SLOWDOWNS ada")
    == ["OK 3", "GROUP ada 31..40 blocked", "STEP lex 31..40 1000 1500 +50.0%", parse_step]
}

test "NEXT moves on from a blocked slowdown to a smaller one" {
  var server = Server()
  server.add(history(stretches([(1000, 3), (1500, 3)])), "lex")
  server.add(history(stretches([(1000, 3), (1200, 3)]), first: 50))
  expect server.ask("NEXT ada") == ["OK 1", "lex 35"]

  server.mark("SKIP ada 0..50")
  expect server.ask("SLOWDOWNS ada").filter(line => line.starts_with("GROUP"))
    == ["GROUP ada 31..40 blocked", "GROUP ada 71..80 untested 75"]
  expect server.ask("NEXT ada") == ["OK 1", "parse 75"]
}

test "a step is rerun once its untested revisions are skipped, and is then blocked if that is" {
  var server = Server()
  for revision in 0..40 {
    if revision == 21 { continue }
    nanos = if revision < 20 { 1000 } else if revision == 20 { 1500 } else { 2000 }
    server.add(runs_at(revision, List.filled(3, nanos)))
  }

  expect server.ask("SLOWDOWNS ada")[1] == "GROUP ada 20..22 untested 21"
  server.mark("SKIP ada 21")
  expect server.ask("SLOWDOWNS ada")[1] == "GROUP ada 20..22 rerun 20"
  expect server.ask("NEXT ada") == ["OK 1", "parse 20"]

  server.mark("SKIP ada 20")
  expect server.ask("SLOWDOWNS ada")[1] == "GROUP ada 20..22 blocked"
  expect server.ask("NEXT ada") == ["OK 0"]
}

test "runs at skipped revisions count as any others, and the marks stay" {
  var server = Server(history(stretches([(1000, 3), (1200, 3)])))
  server.mark("SKIP ada 31..39")
  expect server.ask("SLOWDOWNS ada")[1] == "GROUP ada 31..40 blocked"
  server.add(runs_at(35, [1200, 1200]))
  expect server.ask("SLOWDOWNS ada")[1] == "GROUP ada 31..35 blocked"
  server.add(runs_at(34, [1000, 1000]))
  expect server.ask("SLOWDOWNS ada")[1] == "GROUP ada 35..35 settled"
  expect server.ask("SKIPS ada") == ["OK 1", "31..39"]
}

test "a speedup can be blocked too, by a mark that's older than its benchmark" {
  var server = Server()
  server.mark("SKIP ada 0..1000000000000")
  server.mark("UNSKIP ada 35 parse")
  server.add(history(stretches([(1000, 3), (800, 3)])))
  expect server.ask("SPEEDUPS")[1] == "GROUP ada 31..40 blocked"
}

test "a group with a settled step and a blocked one is blocked, and gives way to any other" {
  var server = Server(history(stretches([(1000, 3), (1200, 3)])))
  server.add(history(stretches([(1000, 3), (1500, 3)])), "lex")
  server.add(runs_at(34, [1000, 1000]), "lex")
  server.add(runs_at(35, [1500, 1500]), "lex")
  server.add(history(stretches([(1000, 3), (1100, 3)]), first: 50), "link")
  server.mark("SKIP ada 31..39 parse")
  expect server.ask("SLOWDOWNS ada")[1] == "GROUP ada 31..40 blocked"
  expect server.ask("NEXT ada") == ["OK 1", "link 75"]
}

test "once a slowdown is blocked, NEXT has no work, though the speedup after it is untested" {
  var server = Server(history(stretches([(1000, 6), (1500, 5), (1000, 6)])))
  slowdown = "STEP parse 61..70 1000 1500 +50.0%"
  speedups: List<Text> = [
    "OK 2",
    "GROUP ada 111..120 untested 115",
    "STEP parse 111..120 1500 1000 -33.3%",
  ]
  expect server.ask("SLOWDOWNS") == ["OK 2", "GROUP ada 61..70 untested 65", slowdown]
  expect server.ask("SPEEDUPS") == speedups
  expect server.ask("NEXT ada") == ["OK 1", "parse 65"]

  server.mark("SKIP ada 61..70")
  expect server.ask("SLOWDOWNS") == ["OK 2", "GROUP ada 61..70 blocked", slowdown]
  expect server.ask("SPEEDUPS") == speedups
  expect server.ask("NEXT ada") == ["OK 0"]
}

test "skipping a first landing and its revert turns the advice to the second landing" {
  var server = Server(history(stretches([(1000, 20), (1500, 4), (1000, 4), (1500, 20)])))
  step = "STEP parse 201..290 1000 1500 +50.0%"
  expect server.ask("SLOWDOWNS") == ["OK 2", "GROUP ada 201..290 untested 205", step]

  server.mark("SKIP ada 201..280")
  expect server.ask("SLOWDOWNS ada IN 285") == ["OK 2", "GROUP ada 201..290 untested 281", step]
  expect server.ask("NEXT ada") == ["OK 1", "parse 281"]
}

fn without_advice(report: [Text]) -> List<Text> {
  report.map(line => if line.starts_with("GROUP") {
    line.words().list()[..3].join(" ")
  } else {
    copy line
  })
}

test "in noise, a machine that skips what it can't run isn't asked again, and does all the rest" (
  seed: Int,
) {
  var machine = Machine(seed, 0.05), rng = random.new(seed), server = Server(), unmarked = Server()
  var tested = Set<(Text, Int)>(), skipped = Set<(Text, Int)>()
  benchmarks: List<Name> = ["0", "1", "2"]
  var work = List<(Name, Int)>()
  for revision in 0..100 {
    for benchmark in benchmarks {
      if rng.chance(0.3) { work.push((benchmark, revision)) }
    }
  }

  for round in 0..1_000 {
    for (benchmark, revision) in work {
      if round > 0 and rng.chance(0.15) {
        server.mark("SKIP ada {revision}")
        for other in benchmarks { skipped.add((other, revision)) }
      } else if round > 0 and rng.chance(0.15) {
        server.mark("SKIP ada {revision} {benchmark}")
        skipped.add((benchmark, revision))
      } else {
        run = runs_at(revision, [machine.run_numbered(benchmark, revision)])
        server.add(run, benchmark)
        unmarked.add(run, benchmark)
        tested.add((benchmark, revision))
      }
    }

    expect without_advice(server.ask("SLOWDOWNS ada"))
      == without_advice(unmarked.ask("SLOWDOWNS ada"))

    work = server.work()
    expect not work.any(((benchmark, revision)) => skipped.has((benchmark, revision)))
    if not work.is_empty() { continue }

    for step in server.listed("SLOWDOWNS ada") {
      for revision in step.first..=step.last {
        expect tested.has((step.benchmark, revision)) or skipped.has((step.benchmark, revision))
      }
    }

    return
  }

  panic("the work never ends")
}
