// Locates a shift among the revisions 10, 20, 30 and so on, given weights in units of the margin.
fn range_of(weights: [Int]) -> Text {
  evidence = List.filled_by(weights.size, i => {
    Evidence { revision: 10 * (i + 1), weight: weights[i] * margin }
  })

  location = locate(evidence) else return "none"
  "{location.range}"
}

expect range_of([-2, -2, 2, 2]) == "21..30"
expect range_of([-2, -2, 0, 2, 2]) == "21..40"
expect range_of([-1, -1, -1, 1, 1, 1]) == "21..50"
expect range_of([-2, -2, 2, -2, 2, 2]) == "21..50"
expect range_of([-2, 2, -2, -2, -2, 2]) == "51..60"

expect range_of([]) == "none"
expect range_of([-2, -2, 1]) == "none"
expect range_of([-1, 2, 2]) == "none"
expect range_of([2, 2, -2, -2]) == "none"
