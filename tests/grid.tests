// Where an even grid's points lie.

import ./helpers/reports { expect_roots, expect_undefined, kinds }
import ./helpers/requests { over }
import ./helpers/searches { checked_search, grid_of }

test "the grid is evenly spaced, and has both ends of the range" {
  expect grid_of(over(-1.0, 1.0, 5)) == [-1.0, -0.5, 0.0, 0.5, 1.0]
  expect grid_of(over(0.1, 0.3, 2)) == [0.1, 0.3]
  expect grid_of(over(0.0, 1.0))[3] == 0.3
}

test "a range with fewer doubles than grid points has each tried once" {
  expect grid_of(over(2.0, 2.0)) == [2.0]
  expect grid_of(over(-0.0, 0.0)) == [0.0]
  expect grid_of(over(1.0, 1.0 + F64.epsilon())) == [1.0, 1.0 + F64.epsilon()]
}

test "a range that's a single point takes one call, and has what that call shows" {
  request = over(2.0, 2.0, 11, 500, resolution: 1e-8)
  root = checked_search(request, x => x - 2.0)
  expect kinds(root) == "touch" and root.samples.size == 1
  expect_roots(root, [2.0], margin: 0.0)

  miss = checked_search(request, x => x - 3.0)
  expect kinds(miss) == "" and miss.samples.size == 1

  failure = checked_search(request, _ => F64.nan())
  expect kinds(failure) == "undefined" and failure.samples.size == 1
  expect_undefined(failure, [(2.0, 2.0)], margin: 0.0)
}

test "a range may be wider than the largest double" {
  top = F64.max_value()
  expect grid_of(over(-top, top, 3)) == [-top, 0.0, top]
}

test "the grid is evenly spaced in a range that's too large or too small for the proof" {
  (scale, grid_points) = (each(1e-305, 1e-60, 1e60, F64.max_value()), each(2, 7, 100))
  (low, high) = each((-1.0, 1.0), (-1.0, -0.25), (0.0, 0.5))
  grid = grid_of(over(low * scale, high * scale, grid_points))
  expect grid.size == grid_points
  for index, x in grid {
    expect (x / scale).is_near(low + (high - low) * F64(index) / F64(grid_points - 1), 1e-15)
  }
}
