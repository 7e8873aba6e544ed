// Lemmas about steps.
part of steps

proof fn held_levels_are_in_bands(points: [Point], shift: Shift) {
  require shift.is_held_by(points)
  claim is_in_shared_bands(points, shift.before) and is_in_shared_bands(points, shift.after)

  held_level_is_in_bands(points, shift.start, shift.cut, shift.before, shift.after)
  held_level_is_in_bands(points, shift.resume, shift.end, shift.after, shift.before)
}

// The level is in every band that all but one of the revisions share.
spec fn is_in_shared_bands(points: [Point], level: Int) -> Bool {
  every low: Int, high: Int {
    if off_band_count(points, low, high) <= 1 { low <= level <= high }
  }
}

proof fn held_level_is_in_bands(
  points: [Point],
  start: Int,
  end: Int,
  level: Int,
  other_level: Int,
) {
  require 0 <= start <= end <= points.size, hold_level(points[start..end], level, other_level)
  claim is_in_shared_bands(points, level)

  prove every low: Int, high: Int {
    if off_band_count(points, low, high) <= 1 { low <= level <= high }
  } by {
    level_is_in_band(points, level, low, high)
  }
}

proof fn level_is_in_band(points: [Point], level: Int, low: Int, high: Int) {
  require points.count(point => point.half_are(nanos => nanos >= level)) >= 2
  require points.count(point => point.half_are(nanos => nanos <= level)) >= 2
  require off_band_count(points, low, high) <= 1
  claim low <= level <= high

  prove if level > high {
    every point in points {
      if point.half_are(nanos => nanos >= level) { point.half_are(nanos => nanos > high) }
    }
  }

  prove if level < low {
    every point in points {
      if point.half_are(nanos => nanos <= level) { point.half_are(nanos => nanos < low) }
    }
  }
}

proof fn ends_are_good_and_bad(range: Range, weighed: [Evidence], shift: Shift, nearby: [Point]) {
  require weighed.size == nearby.size
  require every at, point in nearby { is_fair(weighed[at], point, shift, nearby) }
  require any start, good in weighed {
    good.revision == range.last_good
      and good.weight < 0
      and (good.is_at_level or every at in 0..start { weighed[at].weight >= 0 })
  }

  require any end, bad in weighed {
    bad.revision == range.first_bad
      and bad.weight > 0
      and (bad.is_at_level or every at in end + 1..weighed.size { weighed[at].weight <= 0 })
  }

  claim stops_at_good_and_bad(range, shift, nearby)
}

proof fn is_measured_or_in_a_gap(points: [Point], revision: Int) {
  require points.size > 0 and points[0].revision <= revision <= points[points.size - 1].revision
  claim series.is_measured(points, revision)
    or any at in 1..points.size { points[at - 1].revision < revision < points[at].revision }

  if points.size > 1 and revision <= points[points.size - 2].revision {
    is_measured_or_in_a_gap(points[..points.size - 1], revision)
  }
}
