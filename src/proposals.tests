fn at(places: [(Size, Size)]) -> List<Proposal> {
  places.map(((cut, resume)) => Proposal { cut, resume })
}

test "a proposal gives way to a better one that's under three points from it" {
  expect keep_apart(at([(10, 14), (8, 8), (16, 16), (5, 20), (17, 17), (7, 7)]))
    == at([(7, 7), (10, 14), (17, 17)])
}
