// Answers the queries. README.md shows each reply.
import ./protocol { Query }
import ./state { State }

// A misspelled name gets this, so that it isn't mistaken for good news.
const missing = "ERR missing\n"

pub fn answer(state: State, query: Query) -> Text {
  match query {
    :medians(machine, benchmark) => {
      points = state.series(machine, benchmark)
      if points.is_empty() { return missing }
      listing(points.map(point => "{point.revision} {point.median()} {point.timings.size}"))
    }
  }
}

fn listing(lines: [Text]) -> Text {
  var reply = "OK {lines.size}\n"
  for line in lines { reply.add("{line}\n") }
  reply
}
