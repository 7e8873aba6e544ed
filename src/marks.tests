import ./mark_model { Model, Request, machines }

const last_revision = 1_000_000_000_000

test "the saved marks agree with a plain list, at either end of the revisions" (
  requests: List<Request>,
) {
  offset = each(0, last_revision - 32)
  var marks = Marks(), model = Model()
  for request in requests {
    model.apply(edit marks, request, offset)
    for machine in machines { expect marks.list(machine) == model.list(machine) }
  }
}

test "a span of every revision swallows the others, and can be split and taken off" {
  scope = Scope { machine: "m", benchmark: none }
  everything = Span { first: 0, last: last_revision }
  var marks = Marks()
  for revision in [0, 7, last_revision] {
    marks.add(scope, Span { first: revision, last: revision })
  }

  marks.add(scope, everything)
  expect marks.list("m") == [Mark { scope, span: everything }]

  marks.remove(scope, Span { first: 1, last: last_revision - 1 })
  expect marks.list("m").map(mark => "{mark.span}") == ["0..0", "{last_revision}..{last_revision}"]

  marks.remove(scope, everything)
  expect marks.list("m") == []
}
