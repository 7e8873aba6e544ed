// Locates a shift among the revisions 10, 20, 30 and so on, given weights in units of the margin.
// The revisions in `off_level` are at neither level.
fn range_of(weights: [Int], off_level: [Int] = []) -> Text {
  evidence = List.filled_by(weights.size, i => {
    revision = 10 * (i + 1)
    Evidence { revision, weight: weights[i] * margin, is_at_level: not off_level.has(revision) }
  })

  location = locate(evidence) else return "none"
  "{location.range}"
}

expect range_of([-2, -2, 2, 2]) == "21..30"
expect range_of([-2, -2, 0, 2, 2]) == "21..40"
expect range_of([-1, -1, -1, 1, 1, 1]) == "21..50"
expect range_of([-2, -2, 2, -2, 2, 2]) == "21..50"
expect range_of([-2, 2, -2, -2, -2, 2]) == "51..60"

expect range_of([]) == "none"
expect range_of([-2, -2, 1]) == "none"
expect range_of([-1, 2, 2]) == "none"
expect range_of([2, 2, -2, -2]) == "none"

test "a revision that's at neither level can't end a range, or help one run to" {
  expect range_of([-2, -2, 2, 2], off_level: [20, 30]) == "11..40"
  expect range_of([-2, -1, -2, 2, 1, 2], off_level: [30, 40]) == "11..60"
}

test "a side with too few runs at its level is taken whole" {
  expect range_of([-2, -2, 2, 1, 2], off_level: [30, 50]) == "21..50"
}

test "a revision that's at neither level still casts doubt on its neighbor" {
  expect range_of([-2, -2, 2, -2, 2, 2], off_level: [each(30, 40)]) == "21..50"
}
