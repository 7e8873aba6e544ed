import ./lab { Machine }

fn is_at_1000(timings: [Nanos], median_noise: F64 = 0.0, run_noise: F64 = 0.0) -> Bool {
  level = Level {
    nanos: 1000,
    is_slower: false,
    median_noise: to_distance(median_noise),
    run_noise: to_distance(run_noise),
  }

  level.has(Point { revision: 0, timings })
}

test "a revision is at a level if it's under 2% from it, or within the noise" {
  expect is_at_1000([1019]) and not is_at_1000([1020])
  expect is_at_1000([981]) and not is_at_1000([980])
  expect is_at_1000([1160], 0.05, 0.05) and not is_at_1000([1170], 0.05, 0.05)
}

test "a median can be clear of the noise, though no one run is" {
  expect not is_at_1000([1050, 1100, 1150], 0.02, 0.05)
}

test "one odd run doesn't take a revision off its level" {
  expect is_at_1000([1000, 1000, each(1, 1200, 9000)])
  expect is_at_1000([1000, 1])
}

test "one odd run of two doesn't put a revision at a level" {
  expect not is_at_1000([1200, each(1, 800, 1000)])
}

test "each level has its own noise" {
  var quiet = Machine(1, 0.01), loud = Machine(2, 0.1)
  points = quiet.sample(64, _ => 1.0) + loud.sample(64, _ => 2.0)
  [shift] = shifts.find(points) else panic("the series has one shift")
  expect to_distance(0.008)
    < Level(shift, shift.before, points[..64]).run_noise
    < to_distance(0.013)
  expect to_distance(0.08) < Level(shift, shift.after, points[64..]).run_noise < to_distance(0.13)
}

test "a distance is between the difference's share of the larger timing and of the smaller" (
  a: Nanos,
  b: Nanos,
) {
  for other in [b, a - a / 50, a - a / 3] {
    difference = i128(unit) * (a - other).abs()
    expect difference / max(a, other) - 1 <= distance(a, other) <= difference / min(a, other) + 1
  }
}

expect distance(1_000, 2_000) == 693_147_180_559
