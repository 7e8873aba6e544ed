import random
import ./values { Nanos, Run }

// One run of each revision from `first` on.
fn history(machine: Name, benchmark: Name, first: Int, timings: [Nanos]) -> List<Run> {
  List.filled_by(timings.size, i => {
    Run { machine, benchmark, revision: first + i, id: "a", nanos: timings[i] }
  })
}

fn state_with(runs: [Run]) -> State {
  var state = State()
  for run in runs { _ = state.record(run) }
  state
}

fn slowdowns(runs: [Run], machine: Name? = none) -> Text {
  answer(state_with(runs), :steps(:slower, machine))
}

const fast: List<Nanos> = List.filled(6, 100)
const slow: List<Nanos> = List.filled(6, 200)

test "moving a benchmark to a slower machine isn't a slowdown" {
  new_machine: Name = each("ad", "ada2", "Ada", "bob")
  runs = history("ada", "parse", 0, fast) + history(new_machine, "parse", 6, slow)
  expect slowdowns(runs) == "OK 0\n"
}

test "the same timings on one machine are a slowdown" {
  expect slowdowns(history("ada", "parse", 0, fast + slow)).starts_with("OK 2\n")
}

test "an outlier that's sent again and again isn't a slowdown" {
  outlier = history("ada", "parse", 6, [900])
  runs = history("ada", "parse", 0, fast) + outlier + outlier + outlier + outlier
  expect slowdowns(runs) == "OK 0\n"
}

test "every machine and benchmark is searched, even if one name begins another" {
  var runs = List<Run>()
  for machine in ["a", "a!", "aa"] {
    for benchmark in ["b", "b!", "bb"] { runs += history(machine, benchmark, 0, fast + slow) }
  }

  expect slowdowns(runs).starts_with("OK 12\n")
  expect slowdowns(runs, "a").starts_with("OK 4\n")
}

test "other machines' runs never change a machine's report" (others: List<(Bool, u8, Nanos)>) {
  runs = history("ada", "parse", 0, fast + slow)
  foreign = others.flat_map(((sorts_first, revision, nanos)) => {
    history(if sorts_first { "ad" } else { "ada2" }, "parse", revision % 16, [nanos, nanos, nanos])
  })

  expect slowdowns(foreign + runs, "ada") == slowdowns(runs, "ada")
}

test "the order of arrival makes no difference" (seed: Int) {
  var runs = history("ada", "parse", 0, fast + slow) + history("ada", "link", 1, fast + slow)
  runs += history("bob", "parse", 3, fast + slow)
  runs += runs.map(run => Run { ..run, id: "b", nanos: run.nanos + 1 })
  in_order = slowdowns(runs)

  var rng = random.new(seed)
  rng.shuffle(edit runs)
  expect slowdowns(runs) == in_order
}
