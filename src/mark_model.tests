// A slow model of the marks, as README.md describes them. It keeps each marked revision.
import ./marks { Mark, Marks, Scope }
import ./values { Name, Span }

// Few enough to collide, and such that one name begins another.
pub const machines: List<Name> = ["m", "m!"]
pub const benchmarks: List<Name> = ["!", "lex", "lex2"]

type MachineNumber = Int where 0 <= it <= 1
type BenchmarkNumber = Int where 0 <= it <= 2
pub type Place = Int where 0 <= it <= 24
type Length = Int where 0 <= it <= 8

// A SKIP or an UNSKIP, to generate.
pub data Request {
  is_skip: Bool,
  machine: MachineNumber,
  benchmark: BenchmarkNumber?,
  first: Place,
  length: Length,
}

pub type Model { marked: List<(Scope, Int)> = [] }

pub fn Model.new() -> Model { Model {} }

// Makes the same change to the model and to the real marks, `offset` revisions further on.
pub fn Model.apply(edit self, edit marks: Marks, request: Request, offset: Int = 0) {
  scope = Scope {
    machine: machines[request.machine],
    benchmark: request.benchmark.map(number => copy benchmarks[number]),
  }

  span = Span { first: offset + request.first, last: offset + request.first + request.length }
  if request.is_skip { marks.add(scope, span) } else { marks.remove(scope, span) }

  for revision in span.first..=span.last {
    @marked.retain(mark => mark != (scope, revision))
    if request.is_skip { @marked.push((scope, revision)) }
  }
}

pub fn Model.is_skipped(self, machine: Name, benchmark: Name, revision: Int) -> Bool {
  @marked.has((Scope { machine, benchmark: none }, revision))
    or @marked.has((Scope { machine, benchmark }, revision))
}

pub fn Model.list(self, machine: Name) -> List<Mark> {
  var scopes: List<Scope> = [Scope { machine, benchmark: none }]
  for benchmark in benchmarks { scopes.push(Scope { machine, benchmark }) }

  var listed = List<Mark>()
  for scope in scopes {
    revisions = @marked.filter(mark => mark.0 == scope).map(mark => mark.1).sorted()
    firsts = revisions.filter(revision => not revisions.has(revision - 1))
    lasts = revisions.filter(revision => not revisions.has(revision + 1))
    for at, first in firsts {
      listed.push(Mark { scope, span: Span { first, last: lasts[at] } })
    }
  }

  listed
}
