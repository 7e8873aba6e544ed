// A side that starts at `first`, and moves by `slope` at each point.
fn line(size: Size, first: F64, slope: F64 = 0.0) -> List<F64> {
  List.filled_by(size, i => first + slope * F64(i))
}

fn size_after_zero(side: [F64]) -> Size { level_size(side, line(64, 0.0), 0.0025) }

test "a side is cut back further, the faster it drifts" {
  (slope, size) = each((0.0, 64), (0.0002, 32), (0.0005, 16), (0.003, 8))
  expect size_after_zero(line(64, each(-0.1, 0.1), each(-1.0, 1.0) * slope)) == size
}

test "a changeover is kept whole, whether it soon settles or goes on at a like pace" {
  expect size_after_zero(line(10, 0.5, 0.01) + line(54, 0.6)) == 64
  expect size_after_zero(line(64, 0.02, 0.02)) == 64
}

test "a side that falls back from its jump is cut, even if it then settles" {
  expect size_after_zero(line(10, 0.2, -0.02) + line(54, 0.0)) == 8
}

test "neither the jump nor an outlier changes the slope" {
  var earlier = line(16, 0.0, -0.25)
  earlier[10] = 50.0
  expect slope(earlier, line(each(3, 8, 64), 100.0, 0.25)) == 0.25
}
