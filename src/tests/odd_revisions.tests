// One odd revision doesn't outweigh the levels on both sides of it, however many runs it has.
// stages.tests and detours.tests have the odd revisions that are between two levels.
import ../client { Server, expect_despite_noise }
import ../draws { LevelSize, OddRunCount, Percent, RunCount, levels_for }
import ../lab { history, runs_at, stretches }
import ../series { Point }
import ../step_checks { includes, ranges_of }
import ../steps { Direction, find }
import ../values { Nanos }

test "one odd revision with many runs isn't a step" {
  points = history(List.filled(100, 1000)) + runs_at(505, List.filled(20, 1500))
  expect_despite_noise(points, server => server.lists_nothing())
}

test "one odd revision with many runs neither takes the blame nor erases the slowdown" {
  (revision, nanos, run_count) =
    each((25, 1200, 10), (105, 1000, 10), (5, 1200, 11), (130, 1000, 11))
  points =
    history(stretches([(1000, 6), (1200, 6)])) + runs_at(revision, List.filled(run_count, nanos))
  expect Server(points).listed() is [exact] and exact.line == "STEP parse 61..70 1000 1200 +20.0%"
  expect_despite_noise(points, server => {
    server.listed() is [step]
      and step.includes(61, 70)
      and step.goes(1000, 1200)
      and server.listed("SLOWDOWNS ada IN 61..120") == [step]
  })
}

test "one odd revision doesn't erase a slowdown that has just three revisions on each side" {
  (revision, nanos) = each((15, 1200), (25, 1200), (45, 1000), (55, 1000))
  points = history(stretches([(1000, 3), (1200, 3)])) + runs_at(revision, List.filled(10, nanos))
  expect Server(points).listed() is [step] and step.includes(31, 40) and step.goes(1000, 1200)
}

test "an odd revision is in the range if just one other is between it and the change" {
  (revision, range, next) = each((55, "51..70", 52), (45, "61..70", 65))
  points = history(stretches([(1000, 6), (1200, 6)])) + runs_at(revision, List.filled(10, 1200))
  expect Server(points).ask("SLOWDOWNS")
    == ["OK 2", "GROUP ada {range} untested {next}", "STEP parse {range} 1000 1200 +20.0%"]
}

test "an odd revision outside the changeover doesn't widen the range" {
  var timings = stretches([(1000, 20), (2000, 20)])
  timings[18] = 1200
  timings[21] = 1800
  expect ranges_of(history(timings, run_count: 3)) == ["201..210"]
}

test "one odd revision can't hide a step or take its range, wherever it is and whatever its runs" (
  direction: Direction,
  percent: Percent,
  sizes: (LevelSize, LevelSize),
  run_count: RunCount,
  odd: (Nanos, OddRunCount),
) {
  (before, after) = levels_for(direction, percent)
  steady = history(stretches([(before, sizes.0), (after, sizes.1)]), run_count)
  for at in 0..=steady.size {
    // That would be the changeover.
    if at == sizes.0 { continue }
    for nanos in [before, after, odd.0] {
      var points = copy steady
      points.insert(at, Point { revision: 10 * at + 5, timings: List.filled(odd.1, nanos) })
      expect find(points) is [step]
        and (step.before, step.after) == (before, after)
        and includes(step, 10 * sizes.0 + 1, 10 * sizes.0 + 10)
    }
  }
}
