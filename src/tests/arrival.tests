// Neither the order in which runs arrive nor a retry changes a reply.
import random
import ../client { Server }
import ../lab { Machine, history, stretches }
import ../values { Name, Run }

fn server_given(runs: [Run]) -> Server {
  var server = Server()
  server.receive(runs)
  server
}

test "an outlier that's sent again and again isn't a slowdown" {
  var server = Server(history(List.filled(6, 100), run_count: 1, first: 0, spacing: 1))
  outlier = Run { machine: "ada", benchmark: "parse", revision: 6, id: "a", nanos: 900 }
  server.receive(List.filled(4, outlier))
  expect server.ask("SLOWDOWNS") == ["OK 0"]
}

test "the order of arrival makes no difference" (seed: Int) {
  var runs = List<Run>()
  for (machine, benchmark, first) in [
    ("ada", "parse", 0),
    ("ada", "link", 1),
    ("bob", "parse", 3),
  ] {
    for at, nanos in stretches([(100, 6), (200, 6)]) {
      runs.push(Run { machine, benchmark, revision: first + at, id: "a", nanos })
    }
  }

  runs += runs.map(run => Run { ..run, id: "b", nanos: run.nanos + 1 })
  in_order = server_given(runs).ask("SLOWDOWNS")

  var rng = random.new(seed)
  rng.shuffle(edit runs)
  expect server_given(runs).ask("SLOWDOWNS") == in_order
}

test "in noise, no reply depends on another machine's runs, on retries or on the order of arrival" (
  seed: Int,
) {
  var machine = Machine(seed, 0.05), rng = random.new(seed), own = List<Run>()
  for i in 0..120 {
    benchmark: Name = "{i % 2}"
    revision = rng.below(100)
    nanos = machine.run_numbered(benchmark, revision)
    own.push(Run { machine: "ada", benchmark, revision, id: "{i}", nanos })
  }

  // These have the same benchmarks, revisions and IDs, but get faster where ada gets slower.
  var mixed = own + own.first_items(40)
  for other in ["ad", "ada!"] {
    mixed += own.map(run => Run {
      ..run,
      machine: other,
      nanos: 1 + 10_000_000_000_000 / run.nanos,
    })
  }

  rng.shuffle(edit mixed)
  (alone, crowded) = (server_given(own), server_given(mixed))
  for query in ["SLOWDOWNS ada", "SPEEDUPS ada", "NEXT ada", "MEDIANS ada 0"] {
    expect crowded.ask(query) == alone.ask(query)
  }

  // Each of these leaves off the listing's first line.
  one_by_one = ["ad", "ada", "ada!"].flat_map(name => copy crowded.ask("SLOWDOWNS {name}")[1..])
  expect crowded.ask("SLOWDOWNS")[1..] == one_by_one
}
