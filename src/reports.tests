import random
import ./lab { Machine }
import ./values { Nanos, Run }

// One run of each revision from `first` on.
fn history(machine: Name, benchmark: Name, first: Int, timings: [Nanos]) -> List<Run> {
  List.filled_by(timings.size, i => {
    Run { machine, benchmark, revision: first + i, id: "a", nanos: timings[i] }
  })
}

fn state_with(runs: [Run]) -> State {
  var state = State()
  for run in runs { _ = state.record(run) }
  state
}

fn slowdowns(runs: [Run], machine: Name? = none) -> Text {
  answer(state_with(runs), :steps(:slower, machine, all_revisions))
}

const fast: List<Nanos> = List.filled(6, 100)
const slow: List<Nanos> = List.filled(6, 200)

test "moving a benchmark to a slower machine isn't a slowdown" {
  new_machine: Name = each("ad", "ada2", "Ada", "bob")
  runs = history("ada", "parse", 0, fast) + history(new_machine, "parse", 6, slow)
  expect slowdowns(runs) == "OK 0\n"
}

test "the same timings on one machine are a slowdown" {
  expect slowdowns(history("ada", "parse", 0, fast + slow)).starts_with("OK 2\n")
}

test "an outlier that's sent again and again isn't a slowdown" {
  outlier = history("ada", "parse", 6, [900])
  runs = history("ada", "parse", 0, fast) + outlier + outlier + outlier + outlier
  expect slowdowns(runs) == "OK 0\n"
}

test "every machine and benchmark is searched, even if one name begins another" {
  var runs = List<Run>()
  for machine in ["a", "a!", "aa"] {
    for benchmark in ["b", "b!", "bb"] { runs += history(machine, benchmark, 0, fast + slow) }
  }

  expect slowdowns(runs).starts_with("OK 12\n")
  expect slowdowns(runs, "a").starts_with("OK 4\n")
}

test "other machines' runs never change a machine's report" (others: List<(Bool, u8, Nanos)>) {
  runs = history("ada", "parse", 0, fast + slow)
  foreign = others.flat_map(((sorts_first, revision, nanos)) => {
    history(if sorts_first { "ad" } else { "ada2" }, "parse", revision % 16, [nanos, nanos, nanos])
  })

  expect slowdowns(foreign + runs, "ada") == slowdowns(runs, "ada")
}

test "the order of arrival makes no difference" (seed: Int) {
  var runs = history("ada", "parse", 0, fast + slow) + history("ada", "link", 1, fast + slow)
  runs += history("bob", "parse", 3, fast + slow)
  runs += runs.map(run => Run { ..run, id: "b", nanos: run.nanos + 1 })
  in_order = slowdowns(runs)

  var rng = random.new(seed)
  rng.shuffle(edit runs)
  expect slowdowns(runs) == in_order
}

fn number(word: Str) -> Int { word.to_int() else panic("{word} is a number") }

// Each benchmark slows down at revision 47, by its own amount.
fn noisy_run(edit machine: Machine, benchmark: Name, revision: Int, id: Name) -> Run {
  slowness = if revision < 47 { 1.0 } else { 1.2 + 0.1 * F64(number(benchmark)) }
  Run { machine: "ada", benchmark, revision, id, nanos: machine.run(slowness) }
}

// ## Every reply

fn replies_about(runs: [Run], machine: Name) -> List<Text> {
  state = state_with(runs)
  queries: List<Query> = [
    :steps(:slower, machine, all_revisions),
    :steps(:faster, machine, all_revisions),
    :next(machine),
    :medians(machine, "0"),
  ]
  queries.map(query => answer(state, query))
}

test "in noise, no reply depends on another machine's runs, on retries or on the order of arrival" (
  seed: Int,
) {
  var machine = Machine(seed, 0.05), rng = random.new(seed), own = List<Run>()
  for i in 0..120 {
    own.push(noisy_run(edit machine, "{i % 2}", rng.below(100), "{i}"))
  }

  // These have the same benchmarks, revisions and IDs, but get faster where ada gets slower.
  var mixed = own + own.first_items(40)
  for other in ["ad", "ada!"] {
    mixed += own.map(run => Run {
      ..run,
      machine: other,
      nanos: 1 + 10_000_000_000_000 / run.nanos,
    })
  }

  rng.shuffle(edit mixed)
  expect replies_about(mixed, "ada") == replies_about(own, "ada")

  // Each of these leaves off the listing's first line.
  one_by_one = ["ad", "ada", "ada!"].map(name => "{slowdowns(mixed, name).cut('\n').1 else ""}")
  expect slowdowns(mixed).cut('\n').1 == one_by_one.join("")
}
