import ./lab { stretches }
import ./noise { min_noise }

fn at(places: [(Size, Size)]) -> List<Proposal> {
  places.map(((cut, resume)) => Proposal { cut, resume })
}

// Which of the changeovers are taken whole, if a shift was found between each two of these levels.
// Each is a timing, and how many points it lasts for. `odd` gives some points other timings.
fn taken(
  changeovers: [(Size, Size)],
  levels: [(Nanos, Size)],
  odd: [(Size, Nanos)] = [],
) -> List<Proposal> {
  var found = List<Shift>(), start = 0
  for index in 1..levels.size {
    (before, after) = (levels[index - 1].0, levels[index].0)
    cut = start + levels[index - 1].1
    end = cut + levels[index].1
    found.push(Shift {
      start,
      cut,
      resume: cut,
      end,
      before,
      after,
      noise: min_noise,
      typical_noise: min_noise,
    })

    start = cut
  }

  var timings = stretches(levels)
  for (position, nanos) in odd { timings[position] = nanos }
  whole_after_all(at(changeovers), found, timings.map(nanos => F64(nanos).ln()))
}

test "at first, a changeover is taken whole unless it has a middle level" {
  staged = Proposal { cut: 10, resume: 16, has_middle_level: true }
  expect whole_at_first([staged] + at([(10, 12)])) == at([(10, 12)])
}

test "a changeover is taken whole after all, unless both of its ends are accounted for" {
  proposed: List<(Size, Size)> = [(10, 10), (10, 16)]
  expect taken(proposed, [(1000, 30)]) == at([(10, 16), (10, 10)])
  expect taken(proposed, [(1000, 10), (2000, 20)]) == at([(10, 16)])
  expect taken(proposed, [(1000, 11), (1500, 3), (2000, 16)]) == []
}

test "a shift accounts for an end that's under three points from it" {
  expect taken([(7, 7), (8, 8), (12, 12), (13, 13)], [(1000, 10), (2000, 20)])
    == at([(7, 7), (13, 13)])
}

test "a shift that isn't firm accounts for nothing" {
  expect taken([(10, 10)], [(1000, 10), (2000, 4)]) == []
  expect taken([(10, 10)], [(1000, 10), (2000, 4)], odd: [(12, 1000)]) == at([(10, 10)])
}

test "a changeover can't take a point from a level that five support" {
  expect taken([(6, 12)], [(1000, 10), (1500, 5), (2000, 10)]) == []
  expect taken([(6, 12)], [(1000, 10), (1500, 4), (2000, 10)]) == at([(6, 12)])
  expect taken([(6, 12)], [(1000, 10), (1500, 5), (2000, 10)], odd: [(14, 1600)]) == at([(6, 12)])
}

test "a changeover can take a lasting level's odd points" {
  expect taken([(6, 11)], [(1000, 10), (1500, 8), (2000, 10)], odd: [(10, 1600)]) == at([(6, 11)])
}
