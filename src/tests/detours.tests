// A few odd revisions between two levels don't hide the change, even if they overshoot or go back.
import ../client { Server, expect_despite_noise }
import ../draws { LevelSize, LongSize, OddTiming, Percent, RunCount, levels_for }
import ../lab { history, stretches }
import ../step_checks { includes, outlines_of, ranges_of }
import ../steps { Direction, find }
import ../values { Nanos }

// ## Overshoots

test "a revision that's beyond a level doesn't end a range either" {
  timings: List<Nanos> = List.filled(20, 1000) + [each(800, 3000), each(800, 1200, 1800, 3000)]
  expect ranges_of(history(timings + List.filled(20, 2000), run_count: 3)) == ["201..230"]
}

test "answers that overshoot don't erase a slowdown" {
  points = history(stretches([(1000, 30), (1200, 30)]), run_count: 3, first: 20, spacing: 20)
    + history([1500, 1500], run_count: 3, first: 601, spacing: 1)
    + history([2000, 2000], run_count: 3, first: 605, spacing: 5)
  expect Server(points).listed() is [exact] and exact.line == "STEP parse 601..620 1000 1200 +20.0%"
  expect_despite_noise(points, server => {
    server.listed() is [step] and step.includes(601, 620) and step.goes(1000, 1200)
  })
}

test "a slowdown that's partly fixed in two stages is listed" {
  points = history(stretches([(1000, 100), (2000, 2), (1500, 2), (1200, 100)]))
  expect Server(points).listed() is [exact]
    and exact.line == "STEP parse 1001..1050 1000 1200 +20.0%"
  expect_despite_noise(points, server => {
    server.listed() is [step] and step.includes(1001, 1050) and step.goes(1000, 1200)
  })
}

test "a doubling that overshoots isn't shown as a speedup" {
  overshoot: List<Nanos> = [3600, 3300, 3000, 2600, 2200]
  points = history(List.filled(100, 1000) + overshoot + List.filled(99, 2000))
  expect Server(points).listed() is [exact]
    and exact.line == "STEP parse 1001..1060 1000 2000 +100.0%"
  expect Server(points).listed("SPEEDUPS") == []
  expect_despite_noise(points, server => server.listed().any(step => step.includes(1001, 1010)))
}

// ## Reverts

test "a slowdown that lands, is reverted and lands again is listed at its second landing" {
  (size, first, last) = each((4, 271, 280), (3, 251, 260))
  timings = stretches([(1000, 20), (1500, size), (1000, size), (1500, 108 - 2 * size)])
  expect_despite_noise(history(timings, first: 0), server => {
    server.listed("SLOWDOWNS ada IN {first}..{last}")
        .any(step => step.includes(first, last) and step.goes(1000, 1500))
      and server.work() is [("parse", _)]
  })
}

test "a change that lasts is listed, however long its first landing and its revert were" (
  direction: Direction,
  percent: Percent,
  sizes: (LevelSize, LongSize),
  run_count: RunCount,
) {
  (before, after) = levels_for(direction, percent)
  for landing in 1..=8 {
    for revert in 1..=8 {
      earlier = stretches([(before, sizes.0), (after, landing), (before, revert)])
      steps = find(history(earlier + List.filled(sizes.1, after), run_count))
      expect steps is [.., step] and (step.before, step.after) == (before, after)

      // A short revert after a longer landing may pass for odd revisions at the new level.
      may_be_first = revert < min(landing, 5)
      expect steps.any(step => {
        step.direction() == direction
          and (includes(step, 10 * earlier.size + 1, 10 * earlier.size + 10)
            or (may_be_first and includes(step, 10 * sizes.0 + 1, 10 * sizes.0 + 10)))
      })
    }
  }
}

// ## Any timings

fn are_within(percent: Int, a: Nanos, b: Nanos) -> Bool {
  100 * max(a, b) < (100 + percent) * min(a, b)
}

test "a few revisions between two levels never hide the change, whatever their timings" (
  direction: Direction,
  percent: Percent,
  sizes: (LevelSize, LevelSize),
  drawn: List<(OddTiming, Bool)>,
  run_count: RunCount,
) {
  (before, after) = levels_for(direction, percent)
  odd: List<Nanos> = drawn
    .filter(((nanos, _)) => not are_within(5, nanos, before) and not are_within(5, nanos, after))
    .flat_map(((nanos, is_repeated)) => List.filled(1 + Int(is_repeated), Nanos(nanos)))
  between = odd.first_items(8)
  timings = List.filled(sizes.0, before) + between + List.filled(sizes.1, after)
  steps = find(history(timings, run_count))
  (first, last) = (10 * sizes.0 + 1, 10 * (sizes.0 + between.size + 1))

  // Three of them that agree may be a level of their own, but the steps still lead all the way.
  expect steps is [opening, ..] and opening.before == before and opening.range.has(first)
  expect steps is [.., closing] and closing.after == after and closing.range.has(last)
  if between.all(nanos => between.count(other => are_within(5, nanos, other)) < 3) {
    expect steps is [step] and includes(step, first, last)
  }
}

test "a middle level whose own step has no range doesn't leave just a speedup" {
  points = history([1000, 1000, 1000, 2200, 2200, 2200, 950, 950, 1100, 1100, 1100], run_count: 1)
  expect outlines_of(points) == ["21..100 1000 1100"]
}

test "a short level with two steps of its own doesn't hide a slowdown in the same changeover" {
  odd: List<Nanos> = [1100, 1100, 1100, 870, 870, 4000, 4000, 4000, 4000]
  points = history(List.filled(30, 1000) + odd + List.filled(30, 1100), run_count: 1)
  expect outlines_of(points) == ["291..400 1000 1100"]
}
