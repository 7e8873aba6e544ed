fn at(places: [(Size, Size)]) -> List<Proposal> {
  places.map(((cut, resume)) => Proposal { cut, resume })
}

test "a proposal gives way to a better one that's under three points from it" {
  expect keep_apart(at([(10, 14), (8, 8), (16, 16), (5, 20), (17, 17), (7, 7)]))
    == at([(7, 7), (10, 14), (17, 17)])
}

test "a changeover is overlooked unless both of its ends are accounted for" {
  proposed = at([(10, 10), (10, 16)])
  expect overlooked(proposed, []) == at([(10, 16), (10, 10)])
  expect overlooked(proposed, at([(10, 10)])) == at([(10, 16)])
  expect overlooked(proposed, at([(11, 11), (14, 14)])) == []
}
