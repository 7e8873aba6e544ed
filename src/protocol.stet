// Parses a line into a request. README.md lists the commands.
import ./steps { Direction }
import ./values { Name, Nanos, Revision, Run }

pub type Request = record(Run) | query(Query)

pub type Query =
  | medians(machine: Name, benchmark: Name)
  | steps(direction: Direction, machine: Name?)
  | next(machine: Name)

// Why a line isn't a request. The client gets "ERR" and the case's name.
pub type BadRequest =
  | unknown    // There's no such command.
  | arguments  // It has the wrong number of arguments.
  | name       // A name or a run's ID is too long, or isn't printable ASCII.
  | revision   // A revision isn't a whole number in range.
  | timing     // A timing isn't a whole number in range.

pub fn parse(line: [u8]) -> Request {
  text = line.utf8_lossy()
  match text.words().list() {
    ["RUN", machine, benchmark, revision, id, nanos] => :record(Run {
      machine: parse_name(machine),
      benchmark: parse_name(benchmark),
      revision: parse_revision(revision),
      id: parse_name(id),
      nanos: parse_nanos(nanos),
    })
    ["MEDIANS", machine, benchmark] => :query(:medians(parse_name(machine), parse_name(benchmark)))
    ["SLOWDOWNS"] => :query(:steps(:slower, none))
    ["SLOWDOWNS", machine] => :query(:steps(:slower, parse_name(machine)))
    ["SPEEDUPS"] => :query(:steps(:faster, none))
    ["SPEEDUPS", machine] => :query(:steps(:faster, parse_name(machine)))
    ["NEXT", machine] => :query(:next(parse_name(machine)))
    ["RUN" | "MEDIANS" | "SLOWDOWNS" | "SPEEDUPS" | "NEXT", ..] => fail BadRequest.arguments
    else => fail BadRequest.unknown
  }
}

fn parse_name(word: Str) -> Name { Name.of(word) else fail BadRequest.name }

fn parse_revision(word: Str) -> Revision {
  number = word.parse_digits(10) else fail BadRequest.revision
  Revision.of(number) else fail BadRequest.revision
}

fn parse_nanos(word: Str) -> Nanos {
  number = word.parse_digits(10) else fail BadRequest.timing
  Nanos.of(number) else fail BadRequest.timing
}
