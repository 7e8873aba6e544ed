import ./mark_model { Model, Place, Request, machines }

const last_revision = 1_000_000_000_000

test "the saved marks agree with a plain list, at either end of the revisions" (
  requests: List<Request>,
) {
  offset = each(0, last_revision - 32)
  var marks = Marks(), model = Model()
  for request in requests {
    model.apply(edit marks, request, offset)
    for machine in machines { expect marks.list(machine) == model.list(machine) }
  }
}

test "a span of every revision swallows the others, and can be split and taken off" {
  scope = Scope { machine: "m", benchmark: none }
  everything = Span { first: 0, last: last_revision }
  var marks = Marks()
  for revision in [0, 7, last_revision] {
    marks.add(scope, Span { first: revision, last: revision })
  }

  marks.add(scope, everything)
  expect marks.list("m") == [Mark { scope, span: everything }]

  marks.remove(scope, Span { first: 1, last: last_revision - 1 })
  expect marks.list("m").map(mark => "{mark.span}") == ["0..0", "{last_revision}..{last_revision}"]

  marks.remove(scope, everything)
  expect marks.list("m") == []
}

test "the nearest revision that isn't skipped is the one that trying them all finds" (
  requests: List<Request>,
  ends: (Place, Place),
) {
  var marks = Marks(), model = Model()
  for request in requests { model.apply(edit marks, request) }

  within = Span { first: min(ends.0, ends.1), last: max(ends.0, ends.1) }
  skips = marks.skips("m", "lex")
  revisions = List.filled_by(within.last - within.first + 1, i => within.first + i)
  free = revisions.filter(it => not model.is_skipped("m", "lex", it))
  for target in 0..=32 {
    expect skips.has(target) == model.is_skipped("m", "lex", target)
    expect skips.nearest_unskipped(within, target) == free.min_by(it => ((it - target).abs(), it))
  }
}

test "the search jumps over long spans of both kinds in turn" {
  var marks = Marks()
  tenth = last_revision / 10
  for i in 0..10 {
    scope = Scope { machine: "m", benchmark: if i % 2 == 0 { none } else { "lex" } }
    marks.add(scope, Span { first: i * tenth, last: (i + 1) * tenth - 1 })
  }

  skips = marks.skips("m", "lex")
  expect skips.nearest_unskipped(Span { first: 0, last: last_revision }, 5) == last_revision
  expect skips.nearest_unskipped(Span { first: 0, last: last_revision - 1 }, 5 * tenth) is none
}
