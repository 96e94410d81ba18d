import ../tests/helpers/requests { by_ratio }

test "an input's step begins at the last grid point that it has reached, but for rounding" {
  (low, high) = each((1e-9, 1.0), (1e-300, 1e300), (1e300, 1.000000000001e300))
  request = by_ratio(low, high, each(2, 3, 10, 100))
  for index in 0..request.grid_points - 1 {
    (start, end) = (request.grid_point(index), request.grid_point(index + 1))
    for x in [start * (1.0 - 1e-15), start, (start + end) / 2.0, end * (1.0 - 3e-15)] {
      expect request.step_around(x) == index
    }
  }

  expect request.step_around(high) == request.grid_points - 2
}
