// Steps are found in the medians, however each revision's runs are spread around them.
import ../client { Server, expect_despite_noise }
import ../draws { Coldness, LevelSize, Percent, levels_for }
import ../series { Point }
import ../step_checks { settle }
import ../steps { Direction, find }
import ../values { Nanos }

// The same runs at each of the revisions 10, 20 and so on to 1000. Those after 500 take `later`.
fn cold_and_warm(earlier: [Nanos], later: [Nanos]) -> List<Point> {
  List.filled_by(100, i => {
    Point { revision: 10 * (i + 1), timings: if i < 50 { earlier } else { later } }
  })
}

test "cold and warm runs alone aren't a step" {
  expect_despite_noise(cold_and_warm([1500, 1000], [1500, 1000]), server => server.lists_nothing())
}

test "a step in the medians is listed, though each revision has a cold run and a warm one" {
  (points, before, after) = each(
    (cold_and_warm([1500, 1000], [1800, 1200]), 1250, 1500),
    (cold_and_warm([3000, 1000], [6000, 2000]), 2000, 4000),
  )

  expect Server(points).listed() is [exact] and (exact.before, exact.after) == (before, after)
  expect_despite_noise(points, server => {
    server.listed() is [step]
      and step.goes(before, after)
      and 481 <= step.first <= 501
      and 510 <= step.last <= 530
  })
}

test "a step in the medians is listed and narrowed to its culprit, however the runs are spread" (
  direction: Direction,
  percent: Percent,
  sizes: (LevelSize, LevelSize),
  pair: (Coldness, Coldness),
  others: List<Coldness>,
) {
  (before, after) = levels_for(direction, percent)
  kinds = [pair.0, pair.1] + others.first_items(4)
  old_runs: List<Nanos> = kinds.map(coldness => coldness * before)
  new_runs: List<Nanos> = kinds.map(coldness => coldness * after)
  culprit = 10 * sizes.0 + 3
  points = List.filled_by(sizes.0 + sizes.1, i => {
    Point { revision: 10 * (i + 1), timings: if i < sizes.0 { old_runs } else { new_runs } }
  })

  expect find(points) is [step]
    and (step.before, step.after) == (series.median(old_runs), series.median(new_runs))
    and 10 * sizes.0 - 20 <= step.range.last_good <= 10 * sizes.0
    and 10 * sizes.0 + 10 <= step.range.first_bad <= 10 * sizes.0 + 30

  settled = settle(points, revision => if revision < culprit { old_runs } else { new_runs })
  expect settled.ranges() == ["{culprit}..{culprit}"]
}
