// Builds a series from levels and their lengths.
fn flat(levels: [(F64, Size)]) -> List<F64> {
  levels.flat_map(((level, length)) => List.filled(length, level))
}

fn cuts_of(logs: [F64]) -> List<Int> { propose(logs, 0.01).map(proposal => proposal.cut) }

expect cuts_of([]) == []
expect cuts_of(flat([(7.0, 20)])) == []
expect cuts_of(flat([(7.0, 3), (7.1, 3)])) == [3]
expect cuts_of(flat([(7.0, 5), (7.1, 4), (8.0, 6)])) == [5, 9]

test "a short stretch is found in a long series" {
  expect cuts_of(flat([(7.0, 5_000), (7.1, 5), (7.0, 5_000)])) == [5_000, 5_005]
}

test "two wild points aren't cut off, wherever they are" {
  before = each(0..=10)
  expect cuts_of(flat([(7.0, before), (30.0, 2), (7.0, 10 - before)])) == []
}

test "a level that's much noisier than the rest is found" {
  expect cuts_of(flat([(7.0, 20)]) + [7.9, 8.0, 8.1, 7.95]) == [20]
}

// The plain version: the best score of one segment, by trying every level.
fn segment_score(values: [F64]) -> F64 {
  var best = 0.0
  for half_units in 0..=32 {
    score = values.sum(value => max(4.0 - (value - F64(half_units) / 2.0).abs(), 0.0))
    best = max(best, score)
  }

  best
}

type SmallValue = Int where 0 <= it <= 16

test "no other split has a higher score" (stretches: List<(SmallValue, Bool)>) {
  values = flat(stretches.first_items(8).map(((n, is_long)) => (F64(n), 1 + 2 * Int(is_long))))

  var best_before: List<F64> = [8.5]  // The first segment costs nothing.
  for end in 1..=values.size {
    var best = 0.0
    for start in 0..end {
      best = max(best, best_before[start] - 8.5 + segment_score(values[start..end]))
    }

    best_before.push(best)
  }

  var found = 8.5, end = values.size
  for start in best_cuts(values) + [0] {
    found += segment_score(values[start..end]) - 8.5
    end = start
  }

  if not values.is_empty() { expect found == best_before[values.size] }
}
