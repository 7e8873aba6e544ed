import ./lab { history }
import ./stray_model { points_of, runs_of, without_strays }

fn kept(timings: [Nanos]) -> List<Nanos> {
  leave_out(history(timings, run_count: 1)).flat_map(point => point.timings)
}

test "a stray is over 5/4 of every run that it's compared with, or under 4/5" {
  expect kept([900, 1250, 1000]) == [900, 1250, 1000]
  expect kept([900, 1251, 1000]) == [900, 1000]
  expect kept([1100, 800, 1000]) == [1100, 800, 1000]
  expect kept([1100, 799, 1000]) == [1100, 1000]
}

test "a run between two levels isn't a stray, however far it is from both" {
  expect kept([10, 10, 100, 1000, 1000]) == [10, 10, 100, 1000, 1000]
}

test "a run with nothing to compare it with isn't a stray, but two that disagree both are" {
  expect kept([]) == []
  expect kept([1000]) == [1000]
  expect kept([1, 1_000_000_000_000_000]) == []
}

test "a run is borne out from three measured revisions away, but not from four" {
  expect kept([2000, 1000, 1000, 2000]) == [2000, 1000, 1000, 2000]
  expect kept([2000, 1000, 1000, 1000, 2000]) == [1000, 1000, 1000]
}

test "leaving out a stray doesn't make another" {
  expect kept([1000, 1000, 2000, 4000]) == [1000, 1000, 2000]
}

// Neighbors here are just at the limit of 5/4, or just beyond it.
const speeds: List<Nanos> = [1, 799, 800, 1000, 1250, 1251, 2000, 1_000_000_000_000_000]
type Speed = Int where 0 <= it < 8
type Place = Int where 0 <= it < 12

test "just the model's strays are left out" (drawn: List<(Place, Speed)>) {
  points = points_of(drawn.map(((place, speed)) => (place * place, speeds[speed])))
  expect leave_out(points) == points_of(without_strays(runs_of(points)))
}

test "a revision with very many runs is judged quickly" {
  timings: List<Nanos> = List.filled(100_000, 1000) + List.filled(100_000, 2000)
  expect leave_out([Point { revision: 0, timings: timings + [1, 9000] }])
    == [Point { revision: 0, timings }]
}
