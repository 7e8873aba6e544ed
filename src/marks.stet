// The revisions that each machine has asked not to run.
import server/store
import ./values { Name, Revision, Span }

// A machine, and one of its benchmarks or none for all of them. Each scope's marks are separate.
pub data Scope { machine: Name, benchmark: Name? }

pub data Mark { scope: Scope, span: Span }

// The machine, the benchmark and the span's last revision. So the first row from a revision on is
// the only one that could have it. Machine-wide marks have "" for a benchmark, which sorts first.
type SpanKey = (Name, Text, Revision)

data SpanStart { first: Revision }

// A span is one row, however long it is. A scope's spans never overlap or touch.
pub type Marks { spans: store.Table<SpanKey, SpanStart> = store.Table() }

pub Marks is store.Tables { may edit }

pub fn Marks.new() -> Marks { Marks {} }

// Joins the span to those that it overlaps or touches.
pub fn Marks.add(edit self, scope: Scope, span: Span) {
  first = @span_at(scope, span.first - 1)?.first else span.first
  last = @span_at(scope, span.last + 1)?.last else span.last
  joined = Span { first, last }
  @drop_ending_in(scope, joined)
  @put(scope, joined)
}

// Keeps the parts of other spans that reach beyond this one.
pub fn Marks.remove(edit self, scope: Scope, span: Span) {
  lowest = @span_at(scope, span.first)
  highest = @span_at(scope, span.last)
  @drop_ending_in(scope, span)
  if lowest is some(cut) and cut.first < span.first {
    @put(scope, Span { first: cut.first, last: span.first - 1 })
  }

  if highest is some(cut) and cut.last > span.last {
    @put(scope, Span { first: span.last + 1, last: cut.last })
  }
}

// A machine's spans: the machine-wide ones and then each benchmark's by name, in revision order.
pub fn Marks.list(self, machine: Name) -> List<Mark> {
  @spans.all().under(machine).to_list().map((((_, benchmark, last), start)) => {
    scope = Scope { machine, benchmark: Name.of(benchmark) }
    Mark { scope, span: Span { first: start.first, last } }
  })
}

// The scope's span that has this revision, if it's marked.
fn Marks.span_at(self, scope: Scope, revision: Int) -> Span? {
  from = scope.key(try Revision.of(revision))
  for row in @spans.all().under((from.0, from.1)).from(from) {
    first = row.value().first
    return if first <= revision { Span { first, last: row.key().2 } } else { none }
  }

  none
}

fn Marks.drop_ending_in(edit self, scope: Scope, span: Span) {
  _ = @spans.remove_range(:between(scope.key(span.first), scope.key(span.last)))
  @spans.remove(scope.key(span.last))
}

fn Marks.put(edit self, scope: Scope, span: Span) {
  @spans.put(scope.key(span.last), SpanStart { first: span.first })
}

fn Scope.key(self, last: Revision) -> SpanKey { (@machine, @benchmark else "", last) }

// ## Skipped revisions

// The revisions that are skipped for one benchmark on one machine. It looks up just the marks that
// it's asked about, so a query doesn't pay for the others.
pub type Skips { marks: Marks, scopes: List<Scope> }

pub fn Marks.skips(self, machine: Name, benchmark: Name) -> Skips {
  Skips {
    marks: copy self,
    scopes: [Scope { machine, benchmark: none }, Scope { machine, benchmark }],
  }
}

pub fn no_skips() -> Skips { Skips { marks: Marks(), scopes: [] } }

pub fn Skips.has(self, revision: Revision) -> Bool { @span_at(revision) is not none }

// The revision in `within` that isn't skipped and is nearest to `target`, the lower on a tie.
pub fn Skips.nearest_unskipped(self, within: Span, target: Revision) -> Revision? {
  start = target.clamp(within.first, within.last)
  above = @first_unskipped(Span { first: start, last: within.last })
  below = @last_unskipped(Span { first: within.first, last: start }) else return above
  if above is some(higher) and higher - start < start - below { higher } else { below }
}

// Both of these jump over a span at a time.
fn Skips.first_unskipped(self, within: Span) -> Revision? {
  var revision = within.first
  while @span_at(revision) is some(span) {
    if span.last >= within.last { return none }
    revision = span.last + 1
  }

  revision
}

fn Skips.last_unskipped(self, within: Span) -> Revision? {
  var revision = within.last
  while @span_at(revision) is some(span) {
    if span.first <= within.first { return none }
    revision = span.first - 1
  }

  revision
}

fn Skips.span_at(self, revision: Revision) -> Span? {
  for scope in @scopes {
    if @marks.span_at(scope, revision) is some(span) { return span }
  }

  none
}
