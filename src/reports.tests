import random
import ./lab { Machine }
import ./values { Nanos, Run }

// One run of each revision from `first` on.
fn history(machine: Name, benchmark: Name, first: Int, timings: [Nanos]) -> List<Run> {
  List.filled_by(timings.size, i => {
    Run { machine, benchmark, revision: first + i, id: "a", nanos: timings[i] }
  })
}

fn state_with(runs: [Run]) -> State {
  var state = State()
  for run in runs { _ = state.record(run) }
  state
}

fn slowdowns(runs: [Run], machine: Name? = none) -> Text {
  answer(state_with(runs), :steps(:slower, machine, all_revisions))
}

const fast: List<Nanos> = List.filled(6, 100)
const slow: List<Nanos> = List.filled(6, 200)

test "moving a benchmark to a slower machine isn't a slowdown" {
  new_machine: Name = each("ad", "ada2", "Ada", "bob")
  runs = history("ada", "parse", 0, fast) + history(new_machine, "parse", 6, slow)
  expect slowdowns(runs) == "OK 0\n"
}

test "the same timings on one machine are a slowdown" {
  expect slowdowns(history("ada", "parse", 0, fast + slow)).starts_with("OK 2\n")
}

test "an outlier that's sent again and again isn't a slowdown" {
  outlier = history("ada", "parse", 6, [900])
  runs = history("ada", "parse", 0, fast) + outlier + outlier + outlier + outlier
  expect slowdowns(runs) == "OK 0\n"
}

test "every machine and benchmark is searched, even if one name begins another" {
  var runs = List<Run>()
  for machine in ["a", "a!", "aa"] {
    for benchmark in ["b", "b!", "bb"] { runs += history(machine, benchmark, 0, fast + slow) }
  }

  expect slowdowns(runs).starts_with("OK 12\n")
  expect slowdowns(runs, "a").starts_with("OK 4\n")
}

test "other machines' runs never change a machine's report" (others: List<(Bool, u8, Nanos)>) {
  runs = history("ada", "parse", 0, fast + slow)
  foreign = others.flat_map(((sorts_first, revision, nanos)) => {
    history(if sorts_first { "ad" } else { "ada2" }, "parse", revision % 16, [nanos, nanos, nanos])
  })

  expect slowdowns(foreign + runs, "ada") == slowdowns(runs, "ada")
}

test "the order of arrival makes no difference" (seed: Int) {
  var runs = history("ada", "parse", 0, fast + slow) + history("ada", "link", 1, fast + slow)
  runs += history("bob", "parse", 3, fast + slow)
  runs += runs.map(run => Run { ..run, id: "b", nanos: run.nanos + 1 })
  in_order = slowdowns(runs)

  var rng = random.new(seed)
  rng.shuffle(edit runs)
  expect slowdowns(runs) == in_order
}

fn listed_steps(runs: [Run]) -> List<Text> {
  slowdowns(runs).lines().filter(line => line.starts_with("STEP ")).map(line => copy line)
}

fn number(word: Str) -> Int { word.to_int() else panic("{word} is a number") }

// Each benchmark slows down at revision 47, by its own amount.
fn noisy_run(edit machine: Machine, benchmark: Name, revision: Int, id: Name) -> Run {
  slowness = if revision < 47 { 1.0 } else { 1.2 + 0.1 * F64(number(benchmark)) }
  Run { machine: "ada", benchmark, revision, id, nanos: machine.run(slowness) }
}

fn ask(state: State, line: Str) -> List<Text> {
  :query(query) = protocol.parse(line) else panic("{line} is a query")
  answer(state, query).lines().map(reply => copy reply)
}

// ## Every reply

fn replies_about(runs: [Run], machine: Name) -> List<Text> {
  state = state_with(runs)
  queries: List<Query> = [
    :steps(:slower, machine, all_revisions),
    :steps(:faster, machine, all_revisions),
    :next(machine),
    :medians(machine, "0"),
  ]
  queries.map(query => answer(state, query))
}

test "in noise, no reply depends on another machine's runs, on retries or on the order of arrival" (
  seed: Int,
) {
  var machine = Machine(seed, 0.05), rng = random.new(seed), own = List<Run>()
  for i in 0..120 {
    own.push(noisy_run(edit machine, "{i % 2}", rng.below(100), "{i}"))
  }

  // These have the same benchmarks, revisions and IDs, but get faster where ada gets slower.
  var mixed = own + own.first_items(40)
  for other in ["ad", "ada!"] {
    mixed += own.map(run => Run {
      ..run,
      machine: other,
      nanos: 1 + 10_000_000_000_000 / run.nanos,
    })
  }

  rng.shuffle(edit mixed)
  expect replies_about(mixed, "ada") == replies_about(own, "ada")

  // Each of these leaves off the listing's first line.
  one_by_one = ["ad", "ada", "ada!"].map(name => "{slowdowns(mixed, name).cut('\n').1 else ""}")
  expect slowdowns(mixed).cut('\n').1 == one_by_one.join("")
}

// ## Clear slowdowns in awkward histories

fn runs_at(revision: Int, timings: [Nanos]) -> List<Run> {
  List.filled_by(timings.size, i => {
    Run { machine: "m", benchmark: "parse", revision, id: "{i}", nanos: timings[i] }
  })
}

// Each stretch is a timing, and how many measured revisions it lasts for.
fn stretches(
  levels: [(Nanos, Size)],
  first: Int = 10,
  spacing: Int = 10,
  run_count: Size = 2,
) -> List<Run> {
  var runs = List<Run>()
  for at, nanos in levels.flat_map(((level, size)) => List.filled(size, level)) {
    runs += runs_at(first + spacing * at, List.filled(run_count, nanos))
  }

  runs
}

// The test has to pass for these runs as they are, and for 90 of 100 copies in 1% noise.
fn expect_despite_noise(runs: [Run], is_right: fn(State) -> Bool) {
  expect is_right(state_with(runs))

  var right = 0
  for seed in 0..100 {
    var rng = random.new(seed), state = State()
    for run in runs {
      nanos = (F64(run.nanos) * (0.01 * rng.normal()).exp()).round()
      _ = state.record(Run { ..run, nanos: nanos.to_int() else panic("a timing is finite") })
    }

    if is_right(state) { right += 1 }
  }

  expect right >= 90
}

data Listed { first: Int, last: Int, before: Int, after: Int }

fn listed(state: State, query: Str = "SLOWDOWNS") -> List<Listed> {
  ask(state, query).filter_map(line => {
    ["STEP", _, range, before, after, _] = line.words().list() else return none
    (first, last) = range.cut_text("..")
    Listed {
      first: number(first),
      last: number(try last),
      before: number(before),
      after: number(after),
    }
  })
}

fn Listed.includes(self, first: Int, last: Int) -> Bool { @first <= first and last <= @last }

// In noise, a level may be up to 2% off.
fn Listed.goes(self, before: Int, after: Int) -> Bool {
  50 * (@before - before).abs() < before and 50 * (@after - after).abs() < after
}

fn next_revision(state: State) -> Int? {
  [_, work] = ask(state, "NEXT m") else return none
  number(work.trim_prefix("parse "))
}

test "answers that overshoot don't erase a slowdown" {
  runs = stretches([(1000, 30), (1200, 30)], first: 20, spacing: 20, run_count: 3)
    + stretches([(1500, 2)], first: 601, spacing: 1, run_count: 3)
    + stretches([(2000, 2)], first: 605, spacing: 5, run_count: 3)
  expect listed_steps(runs) == ["STEP parse 601..620 1000 1200 +20.0%"]
  expect_despite_noise(runs, state => {
    listed(state) is [step] and step.includes(601, 620) and step.goes(1000, 1200)
  })
}

test "a slowdown that's partly fixed in two stages is listed" {
  runs = stretches([(1000, 100), (2000, 2), (1500, 2), (1200, 100)])
  expect listed_steps(runs) == ["STEP parse 1001..1050 1000 1200 +20.0%"]
  expect_despite_noise(runs, state => {
    listed(state) is [step] and step.includes(1001, 1050) and step.goes(1000, 1200)
  })
}

test "a doubling that overshoots isn't shown as a speedup" {
  runs = stretches([(1000, 100), (3600, 1), (3300, 1), (3000, 1), (2600, 1), (2200, 1), (2000, 99)])
  expect listed_steps(runs) == ["STEP parse 1001..1060 1000 2000 +100.0%"]
  expect listed(state_with(runs), "SPEEDUPS") == []
  expect_despite_noise(runs, state => listed(state).any(step => step.includes(1001, 1010)))
}

test "a slowdown that lands, is reverted and lands again is listed at its second landing" {
  (size, first, last) = each((4, 271, 280), (3, 251, 260))
  runs = stretches([(1000, 20), (1500, size), (1000, size), (1500, 108 - 2 * size)], first: 0)
  expect_despite_noise(runs, state => {
    listed(state, "SLOWDOWNS m IN {first}..{last}")
        .any(step => step.includes(first, last) and step.goes(1000, 1500))
      and next_revision(state) is not none
  })
}
