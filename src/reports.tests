import random
import ./values { Nanos, Run }

// One run of each revision from `first` on.
fn history(machine: Name, benchmark: Name, first: Int, timings: [Nanos]) -> List<Run> {
  List.filled_by(timings.size, i => {
    Run { machine, benchmark, revision: first + i, id: "a", nanos: timings[i] }
  })
}

fn state_with(runs: [Run]) -> State {
  var state = State()
  for run in runs { _ = state.record(run) }
  state
}

fn slowdowns(runs: [Run], machine: Name? = none) -> Text {
  answer(state_with(runs), :steps(:slower, machine))
}

const fast: List<Nanos> = List.filled(6, 100)
const slow: List<Nanos> = List.filled(6, 200)

test "moving a benchmark to a slower machine isn't a slowdown" {
  new_machine: Name = each("ad", "ada2", "Ada", "bob")
  runs = history("ada", "parse", 0, fast) + history(new_machine, "parse", 6, slow)
  expect slowdowns(runs) == "OK 0\n"
}

test "the same timings on one machine are a slowdown" {
  expect slowdowns(history("ada", "parse", 0, fast + slow)).starts_with("OK 2\n")
}

test "an outlier that's sent again and again isn't a slowdown" {
  outlier = history("ada", "parse", 6, [900])
  runs = history("ada", "parse", 0, fast) + outlier + outlier + outlier + outlier
  expect slowdowns(runs) == "OK 0\n"
}

test "every machine and benchmark is searched, even if one name begins another" {
  var runs = List<Run>()
  for machine in ["a", "a!", "aa"] {
    for benchmark in ["b", "b!", "bb"] { runs += history(machine, benchmark, 0, fast + slow) }
  }

  expect slowdowns(runs).starts_with("OK 12\n")
  expect slowdowns(runs, "a").starts_with("OK 4\n")
}

test "other machines' runs never change a machine's report" (others: List<(Bool, u8, Nanos)>) {
  runs = history("ada", "parse", 0, fast + slow)
  foreign = others.flat_map(((sorts_first, revision, nanos)) => {
    history(if sorts_first { "ad" } else { "ada2" }, "parse", revision % 16, [nanos, nanos, nanos])
  })

  expect slowdowns(foreign + runs, "ada") == slowdowns(runs, "ada")
}

test "the order of arrival makes no difference" (seed: Int) {
  var runs = history("ada", "parse", 0, fast + slow) + history("ada", "link", 1, fast + slow)
  runs += history("bob", "parse", 3, fast + slow)
  runs += runs.map(run => Run { ..run, id: "b", nanos: run.nanos + 1 })
  in_order = slowdowns(runs)

  var rng = random.new(seed)
  rng.shuffle(edit runs)
  expect slowdowns(runs) == in_order
}

// ## Steps in two stages

fn three_runs(benchmark: Name, revision: Int, nanos: Nanos) -> List<Run> {
  List.filled_by(3, i => Run { machine: "ada", benchmark, revision, id: "{i}", nanos })
}

// Three runs each of the revisions 0, 10, 20 and so on to 410. `middle` starts at 200.
fn staged(before: Nanos, middle: [Nanos], after: Nanos, benchmark: Name = "parse") -> List<Run> {
  timings = List.filled(20, before) + middle + List.filled(22 - middle.size, after)
  var runs = List<Run>()
  for at, nanos in timings { runs += three_runs(benchmark, 10 * at, nanos) }
  runs
}

test "a short middle level stays in the range, whichever level it's nearer" {
  (middle, next) = each((1020, 215), (1200, 215), (1800, 195), (1960, 195))
  expect slowdowns(staged(1000, [middle, middle], 2000))
    == "OK 2\nGROUP ada 191..220 untested {next}\nSTEP parse 191..220 1000 2000 +100.0%\n"
}

test "a short middle level stays in a speedup's range" {
  expect answer(state_with(staged(2000, [1800, 1800], 1000)), :steps(:faster, none))
    == "OK 2\nGROUP ada 191..220 untested 215\nSTEP parse 191..220 2000 1000 -50.0%\n"
}

test "a short middle level stays in its group's range" {
  runs = staged(1000, [1200, 1200], 2000) + staged(100, [100, 100], 300, benchmark: "link")
  expect slowdowns(runs).lines() == [
    "OK 3",
    "GROUP ada 191..220 untested 215",
    "STEP link 211..220 100 300 +200.0%",
    "STEP parse 191..220 1000 2000 +100.0%",
  ]
}

test "doing as NEXT says finds the culprits of both stages" {
  var state = state_with(staged(1000, [1200, 1200], 2000))
  for _ in 191..220 {
    [_, work] = answer(state, :next("ada")).lines() else break
    revision = work.trim_prefix("parse ").to_int() else panic("NEXT names a revision")
    nanos: Nanos = if revision < 195 { 1000 } else if revision < 211 { 1200 } else { 2000 }
    for run in three_runs("parse", revision, nanos) { expect state.record(run) == :recorded }
  }

  expect answer(state, :next("ada")) == "OK 0\n"
  expect answer(state, :steps(:slower, none)).lines() == [
    "OK 4",
    "GROUP ada 195..195 settled",
    "STEP parse 195..195 1000 1200 +20.0%",
    "GROUP ada 211..211 settled",
    "STEP parse 211..211 1200 2000 +66.7%",
  ]
}

test "two culprits in a row share a range" {
  timings: List<Nanos> = List.filled(20, 1000) + [1200] + List.filled(19, 2000)
  var runs = List<Run>()
  for revision, nanos in timings { runs += three_runs("parse", revision, nanos) }
  expect slowdowns(runs) == "OK 2\nGROUP ada 20..21 rerun 20\nSTEP parse 20..21 1000 2000 +100.0%\n"
}

test "a middle level that lasts gives two steps" {
  expect slowdowns(staged(1000, [1200, 1200, 1200], 2000)).lines() == [
    "OK 4",
    "GROUP ada 191..200 untested 195",
    "STEP parse 191..200 1000 1200 +20.0%",
    "GROUP ada 221..230 untested 225",
    "STEP parse 221..230 1200 2000 +66.7%",
  ]
}

test "one stray run of three isn't a middle level" {
  var runs = staged(1000, [], 2000)
  for edit run in runs {
    if run.revision == 190 and run.id == "0" { run.nanos = 1200 }
  }

  expect slowdowns(runs)
    == "OK 2\nGROUP ada 191..200 untested 195\nSTEP parse 191..200 1000 2000 +100.0%\n"
}
