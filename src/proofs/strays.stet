// Lemmas about strays.
part of strays

// No other run of a stray's revision has its timing, so claims can name it by that.
proof fn strays_are_unique(points: [Point], at: Size, run: Size) {
  require at < points.size, run < points[at].timings.size
  claim has_stray_of(points, at, points[at].timings[run]) == is_stray(points, at, run)
}

proof fn only_strays_go(points: [Point], at: Size) {
  require at < points.size

  spec all = points[at].timings
  claim if every run in 0..all.size { not is_stray(points, at, run) } {
    other_than_strays(points, at) == all
  }

  claim every stray in 0..all.size {
    if every run in 0..all.size { is_stray(points, at, run) == (run == stray) } {
      other_than_strays(points, at) == all[..stray] + all[stray + 1..]
    }
  } by {
    one_stray_goes(points, at, stray)
  }
}

proof fn one_stray_goes(points: [Point], at: Size, stray: Size) {
  require at < points.size, stray < points[at].timings.size

  spec all = points[at].timings

  require every run in 0..all.size { is_stray(points, at, run) == (run == stray) }

  claim other_than_strays(points, at) == all[..stray] + all[stray + 1..]

  prove every run in 0..all.size { has_stray_of(points, at, all[run]) == (run == stray) } by {
    strays_are_unique(points, at, run)
  }

  filter_drops_one(all, stray, nanos => not has_stray_of(points, at, nanos))
}

proof fn filter_drops_one(all: [Nanos], dropped: Size, passes: fn(Nanos) -> Bool) {
  require dropped < all.size, every at in 0..all.size { passes(all[at]) == (at != dropped) }
  claim all.filter(passes) == all[..dropped] + all[dropped + 1..]

  prove all == all[..dropped] + [all[dropped]] + all[dropped + 1..]

  filter_all(all[..dropped], passes)
  filter_all(all[dropped + 1..], passes)
}
