// Helpers for the tests that read replies. They use no network or disk, which main.tests covers.
import random
import ./protocol
import ./reports
import ./series { Point }
import ./state { State }
import ./values { Name, Nanos, Run }

pub type Server { state: State, run_count: Int }

// A server that has these runs of `parse` on the machine `ada`.
pub fn Server.new(points: [Point] = []) -> Server {
  var server = Server { state: State(), run_count: 0 }
  server.add(points)
  server
}

// Records each timing as a new run. The points may be in any order, and may repeat a revision.
pub fn Server.add(edit self, points: [Point], benchmark: Name = "parse", machine: Name = "ada") {
  for point in points {
    for nanos in point.timings {
      run = Run { machine, benchmark, revision: point.revision, id: "{@run_count}", nanos }
      expect @state.record(run) == :recorded
      @run_count += 1
    }
  }
}

// Records runs that have IDs of their own, so that some may be retries.
pub fn Server.receive(edit self, runs: [Run]) { _ = @state.record_all(runs) }

// Carries out a SKIP or an UNSKIP.
pub fn Server.mark(edit self, line: Str) {
  match protocol.parse(line) {
    :skip(mark) => @state.marks.add(mark.scope, mark.span)
    :unskip(mark) => @state.marks.remove(mark.scope, mark.span)
    :record(_) | :query(_) => panic("{line} changes the marks")
  }
}

// Returns the lines of a query's reply.
pub fn Server.ask(self, line: Str) -> List<Text> {
  :query(query) = protocol.parse(line) else panic("{line} is a query")
  reply = reports.answer(@state, query)
  lines: List<Text> = reply.lines().map(it => copy it)
  expect reply == lines.join("\n") + "\n"
  lines
}

// A STEP line, and its parts.
pub data Listed { line: Text, benchmark: Name, first: Int, last: Int, before: Int, after: Int }

// Returns the steps in a query's reply.
pub fn Server.listed(self, query: Str = "SLOWDOWNS") -> List<Listed> {
  @ask(query).filter_map(line => {
    ["STEP", benchmark, range, before, after, _] = line.words().list() else return none
    (first, last) = range.cut_text("..")
    Listed {
      line,
      benchmark,
      first: number(first),
      last: number(last else panic("a range has two ends")),
      before: number(before),
      after: number(after),
    }
  })
}

pub fn Server.lists_nothing(self) -> Bool {
  @listed().is_empty() and @listed("SPEEDUPS").is_empty()
}

// Whether the range has every revision from `first` to `last`.
pub fn Listed.includes(self, first: Int, last: Int) -> Bool { @first <= first and last <= @last }

// Whether the step has these levels. In noise, each may be up to 2% off.
pub fn Listed.goes(self, before: Int, after: Int) -> Bool {
  50 * (@before - before).abs() < before and 50 * (@after - after).abs() < after
}

// Returns each benchmark and revision that NEXT gives `ada`.
pub fn Server.work(self) -> List<(Name, Int)> {
  @ask("NEXT ada")[1..].map(line => {
    [benchmark, revision] = line.words().list() else panic("a line has two words")
    (Name(benchmark), number(revision))
  })
}

// The test has to pass for these runs as they are, and for 90 of 100 copies in 1% noise.
pub fn expect_despite_noise(points: [Point], is_right: fn(Server) -> Bool) {
  expect is_right(Server(points))

  var right = 0
  for seed in 0..100 {
    var rng = random.new(seed)
    noisy = points.map(point => {
      Point { ..point, timings: point.timings.map(nanos => with_noise(nanos, edit rng)) }
    })

    if is_right(Server(noisy)) { right += 1 }
  }

  expect right >= 90
}

fn with_noise(nanos: Nanos, edit rng: random.Rng) -> Nanos {
  (F64(nanos) * (0.01 * rng.normal()).exp()).round().to_int() else panic("a timing is finite")
}

fn number(word: Str) -> Int { word.to_int() else panic("{word} is a number") }
