// Each machine has its own baseline, so a slower machine is never blamed on a revision.
import ../client { Server }
import ../lab { history, stretches }
import ../series { Point }
import ../values { Name, Nanos }

// One run each of the revisions 0 to 11. The last six take twice as long.
fn doubling() -> List<Point> {
  history(stretches([(100, 6), (200, 6)]), run_count: 1, first: 0, spacing: 1)
}

test "moving a benchmark to a slower machine isn't a slowdown" {
  new_machine: Name = each("ad", "ada2", "Ada", "bob")
  var server = Server(doubling()[..6])
  server.add(doubling()[6..], machine: new_machine)
  expect server.ask("SLOWDOWNS") == ["OK 0"]
}

test "the same timings on one machine are a slowdown" {
  expect Server(doubling()).ask("SLOWDOWNS")[0] == "OK 2"
}

test "every machine and benchmark is searched, even if one name begins another" {
  var server = Server()
  for machine in ["a", "a!", "aa"] {
    for benchmark in ["b", "b!", "bb"] { server.add(doubling(), benchmark, machine) }
  }

  expect server.ask("SLOWDOWNS")[0] == "OK 12"
  expect server.ask("SLOWDOWNS a")[0] == "OK 4"
}

test "other machines' runs never change a machine's report" (others: List<(Bool, u8, Nanos)>) {
  var server = Server(doubling())
  alone = server.ask("SLOWDOWNS ada")
  for (sorts_first, revision, nanos) in others {
    points = history([nanos, nanos, nanos], run_count: 1, first: revision % 16, spacing: 1)
    server.add(points, machine: if sorts_first { "ad" } else { "ada2" })
  }

  expect server.ask("SLOWDOWNS ada") == alone
}
