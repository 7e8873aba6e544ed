// What a listing has, and in what order. Each rule of the search has a file in tests/.
import ./client { Server }
import ./lab { history, runs_at, stretches }

test "the median of two runs is halfway between them, rounded down, however far apart they are" {
  server = Server(runs_at(7, [1000, 1001]) + runs_at(8, [1, 1_000_000_000_000_000]))
  expect server.ask("MEDIANS ada parse") == ["OK 2", "7 1000 2", "8 500000000000000 2"]
}

test "a group's equal steps are listed by name, capitals first" {
  var server = Server(history(stretches([(1000, 3), (1200, 3)])))
  server.add(history(stretches([(500, 3), (600, 3)])), "lex")
  server.add(history(stretches([(50, 3), (60, 3)])), "Zip")
  expect server.ask("SLOWDOWNS") == [
    "OK 4",
    "GROUP ada 31..40 untested 35",
    "STEP Zip 31..40 50 60 +20.0%",
    "STEP lex 31..40 500 600 +20.0%",
    "STEP parse 31..40 1000 1200 +20.0%",
  ]

  expect server.ask("NEXT ada") == ["OK 3", "Zip 35", "lex 35", "parse 35"]
}
