// Carries what's known of the medians over to the runs that they come from.
part of shifts

spec fn is_median(point: Point, value: Int) -> Bool {
  point.half_are(nanos => nanos >= value) and point.half_are(nanos => nanos <= value)
}

proof fn runs_back_medians(side: [Point], medians: [Nanos], level: Int, other_level: Int) {
  require side.size == medians.size, medians_hold(medians, level, other_level)
  require every at, point in side { is_median(point, medians[at]) }
  claim hold_level(side, level, other_level)

  count_carries_over(side, medians, nanos => (nanos - level).abs() < (nanos - other_level).abs())
  count_carries_over(side, medians, nanos => nanos >= level)
  count_carries_over(side, medians, nanos => nanos <= level)
}

proof fn count_carries_over(side: [Point], medians: [Nanos], passes: fn(Int) -> Bool) {
  require side.size == medians.size
  require every at, point in side {
    if passes(medians[at]) { point.half_are(passes) }
  }

  claim medians.count(nanos => passes(nanos)) <= side.count(point => point.half_are(passes))

  if side.size > 0 {
    count_carries_over(side[..side.size - 1], medians[..side.size - 1], passes)
  }
}
