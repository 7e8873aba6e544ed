import random

test "both estimates recover normal noise, despite a step" {
  var rng = random.new(1)
  logs = List.filled_by(5_000, i => 0.04 * rng.normal() + (if i < 2_000 { 7.0 } else { 9.0 }))
  expect 0.038 < typical(logs) < 0.042
  expect 0.038 < cautious(logs) < 0.042
}

test "only the cautious estimate counts a speed that comes and goes" {
  logs = List.filled_by(100, i => if i % 5 == 0 { 7.2 } else { 7.0 })
  expect typical(logs) == min_noise
  expect cautious(logs) > 0.1
}

test "a benchmark that only flips has the noise of its flips" {
  height = each(0.0, 0.2, -0.2)
  expect of_flips(height) == cautious([0.0, height, 0.0, height])
}

test "the noise beside a change is that of the noisier side, if it's long enough to tell" {
  quiet = List.filled(30, 7.0)
  loud = List.filled_by(8, i => 9.0 + 0.1 * F64(i % 2))
  expect beside(quiet, loud) == typical(loud)
  expect beside(quiet, loud[..3]) == min_noise
}
