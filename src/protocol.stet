// Parses a line into a request. README.md lists the commands.
import ./marks { Mark, Scope }
import ./steps { Direction }
import ./values { Name, Nanos, Revision, Run, Span, all_revisions }

pub type Request = record(Run) | skip(Mark) | unskip(Mark) | query(Query)

pub type Query =
  | medians(machine: Name, benchmark: Name)
  | steps(direction: Direction, machine: Name?, span: Span)
  | next(machine: Name)
  | skips(machine: Name)

// Why a line isn't a request. The client gets "ERR" and the case's name.
pub type BadRequest =
  | unknown    // There's no such command.
  | arguments  // It has the wrong number of arguments, or another word in the place of IN.
  | name       // A name or a run's ID is too long, or isn't printable ASCII.
  | revision   // A revision isn't a whole number in range, or a span is backward.
  | timing     // A timing isn't a whole number in range.

pub fn parse(line: [u8]) -> Request {
  text = line.utf8_lossy()
  words = text.words().list()
  match words {
    ["RUN", machine, benchmark, revision, id, nanos] => :record(Run {
      machine: parse_name(machine),
      benchmark: parse_name(benchmark),
      revision: parse_revision(revision),
      id: parse_name(id),
      nanos: parse_nanos(nanos),
    })
    ["SKIP", machine, span] => :skip(parse_mark(machine, span, none))
    ["SKIP", machine, span, benchmark] => :skip(parse_mark(machine, span, benchmark))
    ["UNSKIP", machine, span] => :unskip(parse_mark(machine, span, none))
    ["UNSKIP", machine, span, benchmark] => :unskip(parse_mark(machine, span, benchmark))
    ["SKIPS", machine] => :query(:skips(parse_name(machine)))
    ["MEDIANS", machine, benchmark] => :query(:medians(parse_name(machine), parse_name(benchmark)))
    ["SLOWDOWNS", ..] => :query(parse_steps(:slower, words[1..]))
    ["SPEEDUPS", ..] => :query(parse_steps(:faster, words[1..]))
    ["NEXT", machine] => :query(:next(parse_name(machine)))
    ["RUN" | "SKIP" | "UNSKIP" | "SKIPS" | "MEDIANS" | "NEXT", ..] => fail BadRequest.arguments
    else => fail BadRequest.unknown
  }
}

// A machine may be called IN, so it's the number of words that says which is which.
fn parse_steps(direction: Direction, arguments: [Str]) -> Query {
  match arguments {
    [] => :steps(direction, none, all_revisions)
    [machine] => :steps(direction, parse_name(machine), all_revisions)
    ["IN", span] => :steps(direction, none, parse_span(span))
    [machine, "IN", span] => :steps(direction, parse_name(machine), parse_span(span))
    else => fail BadRequest.arguments
  }
}

// As for a run, the first bad argument is the one that's reported.
fn parse_mark(machine: Str, span: Str, benchmark: Str?) -> Mark {
  name = parse_name(machine)
  revisions = parse_span(span)
  scope = Scope { machine: name, benchmark: benchmark.map(word => parse_name(word)) }
  Mark { scope, span: revisions }
}

fn parse_name(word: Str) -> Name { Name.of(word) else fail BadRequest.name }

fn parse_revision(word: Str) -> Revision {
  number = word.parse_digits(10) else fail BadRequest.revision
  Revision.of(number) else fail BadRequest.revision
}

fn parse_span(word: Str) -> Span {
  (start, end) = word.cut_text("..")
  first = parse_revision(start)
  last = parse_revision(end else start)
  if first > last { fail BadRequest.revision }
  Span { first, last }
}

fn parse_nanos(word: Str) -> Nanos {
  number = word.parse_digits(10) else fail BadRequest.timing
  Nanos.of(number) else fail BadRequest.timing
}
