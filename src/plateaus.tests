import ./lab { history, stretches }
import ./values { Nanos }

// The proposals for some stretches, each of which is a timing and how many points it lasts for.
fn proposed(levels: [(Nanos, Size)], run_count: Size = 2) -> List<Proposal> {
  timings = stretches(levels)
  propose(history(timings, run_count), timings.map(nanos => F64(nanos).ln()), min_noise)
}

fn cuts_of(levels: [(Nanos, Size)], run_count: Size = 2) -> List<Int> {
  proposals.keep_apart(proposed(levels, run_count)).map(proposal => proposal.cut)
}

expect cuts_of([(1000, 20)]) == []
expect cuts_of([(1000, 3), (2000, 2)]) == []
expect cuts_of([(1000, 3), (2000, 3), (4000, 3), (3000, 3)]) == [3, 6, 9]

test "a level that returns needs five points" {
  expect cuts_of([(1000, 20), (1500, 4), (1000, 20)]) == []
  expect cuts_of([(1000, 20), (1500, 5), (1000, 20)]) == [20, 25]
  expect cuts_of([(1000, 20), (1500, 4), (1000, 1), (1500, 1), (1000, 20)]) == []
  expect cuts_of([(1000, 20), (1500, 1), (1000, 1), (1500, 4), (1000, 20)]) == []
}

test "a benchmark that keeps flipping has no plain change" {
  flips: List<(Nanos, Size)> =
    List.filled_by(16, i => if i % 2 == 0 { (1000, 2) } else { (1500, 1) })
  expect cuts_of(flips + [(1000, 6), (1500, 6)]) == []
}

test "short sides have to be further apart, unless their runs agree too" {
  expect cuts_of([(1000, 3), (1050, 3)], run_count: 1) == []
  expect cuts_of([(1000, 3), (1050, 3)], run_count: 2) == [3]
  expect cuts_of([(1000, 8), (1050, 8)], run_count: 1) == [8]
}

test "the best changeover has just the points that are at neither plateau" {
  size = each(1..=12)
  odd: List<(Nanos, Size)> = List.filled_by(size, i => (3000 + 500 * i, 1))
  expect proposed([(1000, 20)] + odd + [(1200, 20)]) is [best, ..]
    and (best.cut, best.resume) == (20, 20 + size)
}

test "three points that agree are a middle level, unless they're at one of the others" {
  expect proposed([(1000, 20), (1500, 3), (2000, 20)]).map(it => it.has_middle_level)
    == [false, false, true]
  expect proposed([(1000, 20), (2000, 3), (1000, 3), (2000, 20)]).map(it => it.has_middle_level)
    == [false]
}
