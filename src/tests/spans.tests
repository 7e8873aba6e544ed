// A span picks the steps that could have come from it, and those are grouped afresh.
import random
import ../client { Server }
import ../lab { Machine, history, runs_at, stretches }
import ../values { Name }

// `parse` slows down after revision 60, and again after 120.
fn two_releases() -> Server {
  Server(history(stretches([(1000, 6), (1200, 6), (1800, 6)])))
}

const early_group: List<Text> = [
  "GROUP ada 61..70 untested 65",
  "STEP parse 61..70 1000 1200 +20.0%",
]

const late_step = "STEP parse 121..130 1200 1800 +50.0%"
const late_group: List<Text> = ["GROUP ada 121..130 untested 125", late_step]

test "a span lists its own slowdowns, and not those from earlier or later" {
  server = two_releases()
  expect server.ask("SLOWDOWNS ada IN 100..200") == ["OK 2"] + late_group
  expect server.ask("SLOWDOWNS ada IN 0..100") == ["OK 2"] + early_group
  expect server.ask("SLOWDOWNS ada IN 61..70") == ["OK 2"] + early_group
  expect server.ask("SLOWDOWNS ada IN 0..1000000000000") == ["OK 4"] + early_group + late_group
}

test "a span with nothing to list is empty, even if it has no runs" {
  line = each("SLOWDOWNS ada IN 71..120", "SLOWDOWNS ada IN 500..600", "SPEEDUPS ada IN 0..200")
  expect two_releases().ask(line) == ["OK 0"]
}

test "a span with no machine covers them all" {
  var server = two_releases()
  server.add(history(stretches([(2000, 6), (1000, 8), (1100, 4)])), "lex", machine: "bob")
  expect server.ask("SLOWDOWNS IN 100..200")
    == ["OK 4"]
      + late_group
      + ["GROUP bob 141..150 untested 145", "STEP lex 141..150 1000 1100 +10.0%"]
  expect server.ask("SPEEDUPS IN 50..100")
    == ["OK 2", "GROUP bob 61..70 untested 65", "STEP lex 61..70 2000 1000 -50.0%"]
  expect server.ask("SPEEDUPS IN 100..200") == ["OK 0"]
}

test "a span's steps are grouped, largest first" {
  var server = two_releases()
  server.add(history(stretches([(500, 12), (1000, 6)])), "lex")
  expect server.ask("SLOWDOWNS ada IN 100..200")
    == ["OK 3", "GROUP ada 121..130 untested 125", "STEP lex 121..130 500 1000 +100.0%", late_step]
}

test "marks change a span's advice, and hide none of its steps" {
  var server = two_releases()
  line = "SLOWDOWNS ada IN {each("100..200", "125")}"
  server.mark("SKIP ada 125")
  expect server.ask(line) == ["OK 2", "GROUP ada 121..130 untested 124", late_step]
  server.mark("SKIP ada 121..130")
  expect server.ask(line) == ["OK 2", "GROUP ada 121..130 blocked", late_step]
}

test "a settled slowdown is listed for its culprit, and not for the revisions beside it" {
  var server = two_releases()
  server.add(runs_at(124, [1200, 1200]))
  server.add(runs_at(125, [1800, 1800]))
  expect server.ask("SLOWDOWNS ada IN 125")
    == ["OK 2", "GROUP ada 125..125 settled", "STEP parse 125..125 1200 1800 +50.0%"]
  expect server.ask("SLOWDOWNS ada IN {each(124, 126)}") == ["OK 0"]
}

test "a span doesn't excuse a machine that has no runs" {
  expect Server().ask("SLOWDOWNS IN 1..9") == ["OK 0"]
  expect Server().ask(each("SLOWDOWNS ada IN 1..9", "SLOWDOWNS IN")) == ["ERR missing"]
}

test "a range that's only partly in the span is listed whole, with the same advice" {
  span = each("0..61", "70..120", "63..64", "68")
  expect two_releases().ask("SLOWDOWNS ada IN {span}") == ["OK 2"] + early_group
}

test "a step outside the span isn't listed with its group, and has no say in the advice" {
  var server = Server(history(stretches([(1000, 3), (1200, 3)])))
  server.add(history(stretches([(1000, 3), (1500, 3)]), first: 15), "lex")
  parse_step = "STEP parse 31..40 1000 1200 +20.0%"
  lex_step = "STEP lex 36..45 1000 1500 +50.0%"
  expect server.ask("SLOWDOWNS ada")
    == ["OK 3", "GROUP ada 31..45 untested 40", lex_step, parse_step]
  expect server.ask("SLOWDOWNS ada IN 0..35")
    == ["OK 2", "GROUP ada 31..40 untested 35", parse_step]
  expect server.ask("SLOWDOWNS ada IN 41..99") == ["OK 2", "GROUP ada 36..45 untested 40", lex_step]
}

test "steps from two groups of the full listing can share one in a span" {
  var server = Server(history(stretches([(1000, 3), (1200, 3)])))
  server.add(history(stretches([(1000, 3), (1500, 3)]), first: 15), "lex")
  server.add(history(stretches([(1000, 3), (1100, 3)]), first: 22), "link")
  expect server.ask("SLOWDOWNS ada").filter(line => line.starts_with("GROUP"))
    == ["GROUP ada 31..45 untested 40", "GROUP ada 43..52 untested 47"]
  expect server.ask("SLOWDOWNS ada IN 41..99") == [
    "OK 3",
    "GROUP ada 36..52 untested 40",
    "STEP lex 36..45 1000 1500 +50.0%",
    "STEP link 43..52 1000 1100 +10.0%",
  ]
}

test "a span of all revisions gives the full listing, with the steps at both ends of history" {
  var server = Server()
  timings = stretches([(1000, 3), (1200, 3)])
  server.add(history(timings, first: 0, spacing: 1), "first")
  server.add(history(timings, first: 1_000_000_000_000 - 5, spacing: 1), "last")
  expect server.ask("SLOWDOWNS ada")[0] == "OK 4"
  expect server.ask("SLOWDOWNS ada IN 0..1000000000000") == server.ask("SLOWDOWNS ada")
}

test "in noise, a span has just the full listing's steps that could be from it, unchanged" (
  seed: Int,
) {
  var machine = Machine(seed, 0.03), rng = random.new(seed), server = Server()
  benchmarks: List<Name> = ["0", "1", "2", "3"]
  for benchmark in benchmarks {
    rise = 10 + rng.below(50)
    fall = rise + 15 + rng.below(20)
    for revision in 0..100 {
      if rng.chance(0.6) { continue }
      slowness = if rise <= revision < fall { 1.5 } else { 1.0 }
      timings = List.filled_by(1 + rng.below(2), _ => machine.run(slowness))
      server.add(runs_at(revision, timings), benchmark)
    }
  }

  server.mark("SKIP ada {rng.below(50)}..{50 + rng.below(50)}")
  for command in ["SLOWDOWNS", "SPEEDUPS ada"] {
    expect server.ask("{command} IN 0..1000000000000") == server.ask(command)
    full = server.listed(command)
    for _ in 0..5 {
      first = rng.below(100)
      last = first + rng.below(30)
      expected =
        full.filter(step => any revision in first..=last { step.includes(revision, revision) })
      expect server.listed("{command} IN {first}..{last}").sorted_by(step => step.line[..])
        == expected.sorted_by(step => step.line[..])
    }
  }
}
