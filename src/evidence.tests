// The weight of each revision that's between three at 1000 and three at 4000.
fn middle_weights(middle: [List<Nanos>], noise: F64 = 0.01) -> List<Int> {
  timings: List<List<Nanos>> = List.filled(3, [1000]) + middle + List.filled(3, [4000])
  points = List.filled_by(timings.size, i => Point { revision: i, timings: timings[i] })
  shift = Shift {
    start: 0,
    cut: 3,
    resume: 3,
    end: points.size,
    before: 1000,
    after: 4000,
    noise,
    typical_noise: noise,
  }

  weigh(points, shift)[3..points.size - 3].map(item => item.weight)
}

test "a run weighs no more than the margin, and nothing halfway between the levels" {
  expect middle_weights([[1], [1000], [2000], [4000], [9000]])
    == [-margin, -margin, 0, margin, margin]
  expect middle_weights([[1000, 4000], [1000, 4000, 4000]]) == [0, margin]
}

test "a revision that only just leans one way isn't rounded to nothing" {
  expect middle_weights([[1999], [2001]], noise: 1.0) == [-1, 1]
}

test "a cold run and a warm one count as one at their median, unless just a few revisions are so" {
  expect middle_weights(List.filled(4, [1000, 7000])) == List.filled(4, margin)
  expect middle_weights(List.filled(2, [1000, 7000])) == [0, 0]
}
