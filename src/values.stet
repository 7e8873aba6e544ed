// The names and numbers that describe a run or a mark. Their ranges are checked once, where they're
// read.

// A machine's name, a benchmark's name or a run's ID.
pub type Name = Text where is_name(it)

// A commit's position on the branch, so that consecutive commits have consecutive numbers.
pub type Revision = Int where 0 <= it <= 1_000_000_000_000

// The revisions from `first` to `last`, including both.
pub data Span { first: Revision, last: Revision } where first <= last

pub const all_revisions: Span = Span { first: 0, last: 1_000_000_000_000 }

pub spec fn Span.has(self, revision: Int) -> Bool { @first <= revision <= @last }

pub Span is Shown {
  fn text(self) -> Text { "{@first}..{@last}" }
}

// How long a run took. The longest is over eleven days.
pub type Nanos = Int where 1 <= it <= 1_000_000_000_000_000

// One timing. The machine chooses `id`, to tell its runs of a benchmark at a revision apart.
pub data Run { machine: Name, benchmark: Name, revision: Revision, id: Name, nanos: Nanos }

fn is_name(text: Str) -> Bool {
  1 <= text.size <= 200 and text.bytes.all(c => c is '!'..='~')
}
