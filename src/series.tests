expect median([7]) == 7
expect median([900, 10, 12]) == 12
expect median([20, 10, 900, 11]) == 15

test "at least half of the timings are on each side of the median" (timings: List<Nanos>) {
  if timings.is_empty() { return }
  middle = median(timings)
  expect 2 * timings.count(timing => timing <= middle) >= timings.size
  expect 2 * timings.count(timing => timing >= middle) >= timings.size
}
