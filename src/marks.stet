// The revisions that each machine has asked not to run.
import server/store
import ./values { Name, Revision, Span }

// A machine, and one of its benchmarks or none for all of them. Each scope's marks are separate.
pub data Scope { machine: Name, benchmark: Name? }

pub data Mark { scope: Scope, span: Span }

// The scope's name and the span's last revision. So the first row from a revision on is the only
// one that could have it.
type SpanKey = (Text, Revision)

data SpanStart { first: Revision }

// A span is one row, however long it is. A scope's spans never overlap or touch.
pub type Marks { spans: store.Table<SpanKey, SpanStart> = store.Table() }

pub Marks is store.Tables { may edit }

pub fn Marks.new() -> Marks { Marks {} }

// Joins the span to those that it overlaps or touches.
pub fn Marks.add(edit self, scope: Scope, span: Span) {
  claim if (old self).are_apart() { @are_apart() }

  // **Marks.** It marks just these revisions, in just this scope, and takes no mark off.
  claim if (old self).are_apart() {
    every other: Scope, revision: Int {
      @has(other, revision)
        == ((old self).has(other, revision) or (other == scope and span.has(revision)))
    }
  }

  first = @span_at(scope, span.first - 1)?.first else span.first
  last = @span_at(scope, span.last + 1)?.last else span.last
  joined = Span { first, last }
  @drop_ending_in(scope, joined)
  @put(scope, joined)
}

// Keeps the parts of other spans that reach beyond this one.
pub fn Marks.remove(edit self, scope: Scope, span: Span) {
  claim if (old self).are_apart() { @are_apart() }

  // **Marks.** It takes off just these revisions' marks, in just this scope, and adds none.
  claim if (old self).are_apart() {
    every other: Scope, revision: Int {
      @has(other, revision)
        == ((old self).has(other, revision) and not (other == scope and span.has(revision)))
    }
  }

  lowest = @span_at(scope, span.first)
  highest = @span_at(scope, span.last)
  @drop_ending_in(scope, span)
  if lowest is some(cut) and cut.first < span.first {
    @put(scope, Span { first: cut.first, last: span.first - 1 })
  }

  if highest is some(cut) and cut.last > span.last {
    @put(scope, Span { first: span.last + 1, last: cut.last })
  }
}

// A machine's spans: the machine-wide ones and then each benchmark's by name, in revision order.
pub fn Marks.list(self, machine: Name) -> List<Mark> {
  @spans.all().with_prefix("{machine} ").to_list().map((((name, last), start)) => {
    scope = Scope { machine, benchmark: Name.of(name[machine.size + 1..]) }
    Mark { scope, span: Span { first: start.first, last } }
  })
}

// The scope's span that has this revision, if it's marked.
fn Marks.span_at(self, scope: Scope, revision: Int) -> Span? {
  claim if result is some(span) {
    span.has(revision) and @spans.row(scope.key(span.last))?.first == span.first
  } else {
    not (@are_apart() and @has(scope, revision))
  }

  name = scope.name()
  for row in @spans.all().under(name).from((name, try Revision.of(revision))) {
    first = row.value().first
    return if first <= revision { Span { first, last: row.key().1 } } else { none }
  }

  none
}

fn Marks.drop_ending_in(edit self, scope: Scope, span: Span) {
  claim every key: SpanKey {
    @spans.row(key)
      == if key.0 == scope.name() and span.has(key.1) { none } else { (old @spans).row(key) }
  }

  _ = @spans.remove_range(:between(scope.key(span.first), scope.key(span.last)))
  @spans.remove(scope.key(span.last))
}

fn Marks.put(edit self, scope: Scope, span: Span) {
  @spans.put(scope.key(span.last), SpanStart { first: span.first })
}

fn Scope.key(self, last: Revision) -> SpanKey { (@name(), last) }

// Names have no spaces, so no two scopes share this. A machine's sort by benchmark, after the
// machine-wide one. It's one text because the prover can't follow a range of three-part keys.
fn Scope.name(self) -> Text { "{@machine} {@benchmark else ""}" }

// ## Skipped revisions

// The revisions that are skipped for one benchmark on one machine. It looks up just the marks that
// it's asked about, so a query doesn't pay for the others.
pub type Skips { marks: Marks, scopes: List<Scope> }

pub fn Marks.skips(self, machine: Name, benchmark: Name) -> Skips {
  claim result.are_apart() == @are_apart()
  claim every revision: Int {
    result.covers(revision) == @is_skipped(machine, benchmark, revision)
  }

  Skips {
    marks: copy self,
    scopes: [Scope { machine, benchmark: none }, Scope { machine, benchmark }],
  }
}

pub fn no_skips() -> Skips {
  claim result.are_apart() and every revision: Int { not result.covers(revision) }

  Skips { marks: Marks(), scopes: [] }
}

pub fn Skips.has(self, revision: Revision) -> Bool {
  claim if result { @covers(revision) } else { @allows(revision) }

  @span_at(revision) is not none
}

// The revision in `within` that isn't skipped and is nearest to `target`, the lower on a tie.
pub fn Skips.nearest_unskipped(self, within: Span, target: Revision) -> Revision? {
  claim if result is some(found) {
    within.has(found) and @allows(found)
  } else {
    every revision in within.first..=within.last { @covers(revision) }
  }

  start = target.clamp(within.first, within.last)
  above = @first_unskipped(Span { first: start, last: within.last })
  below = @last_unskipped(Span { first: within.first, last: start }) else return above
  if above is some(higher) and higher - start < start - below { higher } else { below }
}

// Both of these jump over a span at a time.
fn Skips.first_unskipped(self, within: Span) -> Revision? {
  claim if result is some(found) {
    within.has(found) and @allows(found)
  } else {
    every revision in within.first..=within.last { @covers(revision) }
  }

  var revision = within.first
  while @span_at(revision) is some(span) {
    invariant within.has(revision) and every passed in within.first..revision { @covers(passed) }

    if span.last >= within.last { return none }
    revision = span.last + 1
  }

  revision
}

fn Skips.last_unskipped(self, within: Span) -> Revision? {
  claim if result is some(found) {
    within.has(found) and @allows(found)
  } else {
    every revision in within.first..=within.last { @covers(revision) }
  }

  var revision = within.last
  while @span_at(revision) is some(span) {
    invariant within.has(revision)
      and every passed in revision + 1..=within.last { @covers(passed) }

    if span.first <= within.first { return none }
    revision = span.first - 1
  }

  revision
}

fn Skips.span_at(self, revision: Revision) -> Span? {
  claim if result is some(span) {
    span.has(revision) and every other in span.first..=span.last { @covers(other) }
  } else {
    @allows(revision)
  }

  for scope in @scopes {
    if @marks.span_at(scope, revision) is some(span) { return span }
  }

  none
}

// ## Terms for claims

// No two spans of a scope overlap or touch. A new store starts out so, and `State.rules` proves
// that every change keeps it so.
pub spec fn Marks.are_apart(self) -> Bool {
  every key, start in @spans.contents() {
    start.first <= key.1 and every later, later_start in @spans.contents() {
      if later.0 == key.0 and later.1 > key.1 { later_start.first > key.1 + 1 }
    }
  }
}

pub spec fn Marks.has(self, scope: Scope, revision: Int) -> Bool {
  any key, start in @spans.contents() { key.0 == scope.name() and start.first <= revision <= key.1 }
}

pub spec fn Marks.is_skipped(self, machine: Name, benchmark: Name, revision: Int) -> Bool {
  @has(Scope { machine, benchmark: none }, revision) or @has(Scope { machine, benchmark }, revision)
}

pub spec fn Skips.are_apart(self) -> Bool { @marks.are_apart() }

pub spec fn Skips.covers(self, revision: Int) -> Bool {
  any scope in @scopes { @marks.has(scope, revision) }
}

// The revision isn't skipped. A lookup can only tell that if the spans are apart.
pub spec fn Skips.allows(self, revision: Int) -> Bool {
  if @are_apart() { not @covers(revision) }
}
