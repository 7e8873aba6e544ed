// Lemmas about strays.
part of strays

// No other run of a stray's revision has its timing, so claims can name it by that.
proof fn strays_are_unique(points: [Point], at: Size, run: Size) {
  require at < points.size, run < points[at].timings.size
  claim has_stray_of(points, at, points[at].timings[run]) == is_stray(points, at, run)
}

proof fn only_strays_go(points: [Point], at: Size) {
  require at < points.size

  spec all = points[at].timings
  claim if every run in 0..all.size { not is_stray(points, at, run) } {
    other_than_strays(points, at) == all
  }

  claim every stray in 0..all.size {
    if every run in 0..all.size { is_stray(points, at, run) == (run == stray) } {
      other_than_strays(points, at) == all[..stray] + all[stray + 1..]
    }
  } by {
    one_stray_goes(points, at, stray)
  }
}

proof fn one_stray_goes(points: [Point], at: Size, stray: Size) {
  require at < points.size, stray < points[at].timings.size

  spec all = points[at].timings

  require every run in 0..all.size { is_stray(points, at, run) == (run == stray) }

  claim other_than_strays(points, at) == all[..stray] + all[stray + 1..]

  filter_drops_one(all, stray, nanos => not has_stray_of(points, at, nanos))
}

proof fn filter_drops_one(all: [Nanos], dropped: Size, passes: fn(Nanos) -> Bool) {
  require dropped < all.size, every at in 0..all.size { passes(all[at]) == (at != dropped) }
  claim all.filter(passes) == all[..dropped] + all[dropped + 1..]

  prove all == all[..dropped] + [all[dropped]] + all[dropped + 1..]

  filter_all(all[..dropped], passes)
}

// ## What carries over from the runs that are kept to the whole series

pub proof fn narrow_band_carries_over(kept: [Point], points: [Point], low: Int, high: Int) {
  require series.is_in_order(kept), series.is_in_order(points), are_cleared(kept, points)
  require 100 * high < 102 * low
  claim series.off_band_count(kept, low, high)
    <= points.count(point => not point.is_mostly_in(low, high))

  prove every point in kept {
    every at in 0..points.size {
      if is_cleared(point, points, at) and points[at].is_mostly_in(low, high) {
        not point.is_off_band(low, high)
      }
    }
  } by {
    band_keeps_its_runs(point, points, at, low, high)
  }

  count_carries_over(
    kept,
    points,
    point => point.is_off_band(low, high),
    point => not point.is_mostly_in(low, high),
  )
}

// Two runs in so narrow a band bear each other out.
proof fn band_keeps_its_runs(point: Point, points: [Point], at: Size, low: Int, high: Int) {
  require is_cleared(point, points, at), points[at].is_mostly_in(low, high), 100 * high < 102 * low
  claim not point.is_off_band(low, high)

  spec all = points[at].timings
  if all.size > 1 {
    prove every run, nanos in all {
      if low <= nanos <= high { not is_stray(points, at, run) }
    } by {
      prove all == all[..run] + [nanos] + all[run + 1..]
      prove all[..run].any(other => low <= other <= high)
        or all[run + 1..].any(other => low <= other <= high)
      prove any index, other in all { index != run and low <= other <= high }
    }

    prove point.timings.count(nanos => low <= nanos <= high)
      == all.count(nanos => low <= nanos <= high)
  }

  prove point.is_mostly_in(low, high)
}

proof fn count_carries_over(
  kept: [Point],
  points: [Point],
  kept_passes: fn(Point) -> Bool,
  passes: fn(Point) -> Bool,
) {
  require series.is_in_order(kept), series.is_in_order(points)
  require every point in kept {
    not kept_passes(point)
      or any whole in points { whole.revision == point.revision and passes(whole) }
  }

  decreases kept.size + points.size
  claim kept.count(kept_passes) <= points.count(passes)

  if kept.size > 0 and points.size > 0 {
    spec last = kept[kept.size - 1]
    if not kept_passes(last) {
      count_carries_over(kept[..kept.size - 1], points, kept_passes, passes)
    } else if last.revision == points[points.size - 1].revision {
      count_carries_over(kept[..kept.size - 1], points[..points.size - 1], kept_passes, passes)
    } else {
      count_carries_over(kept, points[..points.size - 1], kept_passes, passes)
    }
  }
}
