// Takes each measured revision with its number of runs, and each range as its two measured ends.
fn suggestion(measured: [(Int, Size)], range: (Int, Int), likeliest: (Int, Int)) -> Suggestion? {
  points = measured.map(((revision, runs)) => Point { revision, timings: List.filled(runs, 100) })
  location = Location {
    range: Range { last_good: range.0, first_bad: range.1 },
    likeliest: Range { last_good: likeliest.0, first_bad: likeliest.1 },
  }

  suggest(points, location, marks.no_skips())
}

test "the likeliest gap is halved, even if another is wider" {
  expect suggestion([(0, 1), (80, 1), (90, 1), (200, 1)], (0, 200), (80, 90)) == :untested(85)
  expect suggestion([(80, 2), (82, 2)], (80, 82), (80, 82)) == :untested(81)
}

test "once that gap is closed, the nearest untested revision in the range is next" {
  expect suggestion([(0, 1), (80, 1), (81, 2), (99, 1)], (0, 81), (80, 81)) == :untested(79)
  expect suggestion([(0, 1), (80, 2), (81, 1), (99, 1)], (80, 99), (80, 81)) == :untested(82)
}

test "with nothing untested, the revision with the fewest runs is run again" {
  expect suggestion([(0, 1), (7, 1), (8, 3), (9, 2), (10, 1)], (7, 10), (8, 9)) == :rerun(9)
}

test "nothing is suggested for a single culprit, or when more runs don't help" {
  expect suggestion([(0, 1), (7, 2), (8, 2), (20, 1)], (7, 8), (7, 8)) is none
  expect suggestion([(7, 2), (8, 19), (9, 2)], (7, 9), (7, 8)) == :rerun(8)
  expect suggestion([(7, 2), (8, 20), (9, 2)], (7, 9), (7, 8)) is none
}
