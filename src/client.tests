// Helpers for the tests that read replies. They use no network or disk, which main.tests covers.
import ./protocol
import ./reports
import ./series { Point }
import ./state { State }
import ./values { Name, Run }

pub type Server { state: State, run_count: Int }

// A server that has these runs of `parse` on the machine `ada`.
pub fn Server.new(points: [Point] = []) -> Server {
  var server = Server { state: State(), run_count: 0 }
  server.add(points)
  server
}

// Records each timing as a new run. The points may be in any order, and may repeat a revision.
pub fn Server.add(edit self, points: [Point], benchmark: Name = "parse", machine: Name = "ada") {
  for point in points {
    for nanos in point.timings {
      run = Run { machine, benchmark, revision: point.revision, id: "{@run_count}", nanos }
      expect @state.record(run) == :recorded
      @run_count += 1
    }
  }
}

// Carries out a SKIP or an UNSKIP.
pub fn Server.mark(edit self, line: Str) {
  match protocol.parse(line) {
    :skip(mark) => @state.marks.add(mark.scope, mark.span)
    :unskip(mark) => @state.marks.remove(mark.scope, mark.span)
    :record(_) | :query(_) => panic("{line} changes the marks")
  }
}

// Returns the lines of a query's reply.
pub fn Server.ask(self, line: Str) -> List<Text> {
  :query(query) = protocol.parse(line) else panic("{line} is a query")
  reply = reports.answer(@state, query)
  lines: List<Text> = reply.lines().map(it => copy it)
  expect reply == lines.join("\n") + "\n"
  lines
}

// A STEP line, and its parts.
pub data Listed { line: Text, benchmark: Name, first: Int, last: Int, before: Int, after: Int }

// Returns the steps in a query's reply.
pub fn Server.listed(self, query: Str = "SLOWDOWNS") -> List<Listed> {
  @ask(query).filter_map(line => {
    ["STEP", benchmark, range, before, after, _] = line.words().list() else return none
    (first, last) = range.cut_text("..")
    Listed {
      line,
      benchmark,
      first: number(first),
      last: number(last else panic("a range has two ends")),
      before: number(before),
      after: number(after),
    }
  })
}

// Whether the range has every revision from `first` to `last`.
pub fn Listed.includes(self, first: Int, last: Int) -> Bool { @first <= first and last <= @last }

// Returns each benchmark and revision that NEXT gives `ada`.
pub fn Server.work(self) -> List<(Name, Int)> {
  @ask("NEXT ada")[1..].map(line => {
    [benchmark, revision] = line.words().list() else panic("a line has two words")
    (Name(benchmark), number(revision))
  })
}

fn number(word: Str) -> Int { word.to_int() else panic("{word} is a number") }
