import ../tests/helpers/requests { over }

fn at(inputs: [F64]) -> List<Sample> { inputs.map(x => Sample { x, value: 1.0 }) }

fn known_points(request: Request, inputs: [F64]) -> List<Int> {
  known = Known.new(request, at(inputs))
  List.filled_by(request.grid_points, index => index).filter(index => known.has_grid_point(index))
}

test "the known samples in range are kept once each, in order" {
  known = Known.new(over(-1.0, 1.0, 3), at([1.0, 7.0, 0.0, -1.0, -0.0, 1.0, -1.5]))
  expect known.samples == at([-1.0, 0.0, 1.0])
}

test "a known input's values have to be equal, or both be failures" {
  (nan, infinity) = (F64.nan(), F64.infinity())
  twice = [Sample { x: 0.5, value: each(nan, infinity, -infinity, 0.0, 2.0) }; 2]
  expect Known.new(over(0.0, 1.0, 3), twice).samples.size == 1

  for (a, b) in [(nan, -nan), (0.0, -0.0)] {
    known = Known.new(over(0.0, 1.0, 3), [Sample { x: 0.5, value: a }, Sample { x: 0.5, value: b }])
    expect known.samples.map(sample => sample.value.bits()) == [a.bits()]
  }

  expect Known.new(over(0.0, 1.0, 3), [
    twice[0],
    Sample { x: 0.5, value: 1.0 },
  ]) fails :conflicting_samples
}

test "an inner grid point is known if an input is within rounding of it" {
  // The slack is 4e-15 here, and the third point is 0.
  request = over(-1.0, 3.0, 9)
  side = each(-1.0, 1.0)
  expect known_points(request, [side * 4e-15]) == [2]
  expect known_points(request, [side * 4.001e-15]).is_empty()
}

test "on a ratio grid, how near a known input has to be goes by the point's own size" {
  request = Request { ..over(1e-40, 1e40, 5), spacing: :ratio }
  (index, point) = each((1, 1e-20), (2, 1.0), (3, 1e20))
  side = each(-1.0, 1.0)
  expect known_points(request, [point * (1.0 + side * 1.5e-15)]) == [index]
  expect known_points(request, [point * (1.0 + side * 2.5e-15)]).is_empty()
}

test "an end is only known if an input equals it" {
  expect known_points(over(1.0, 2.0, 3), [1.0, 2.0]) == [0, 2]
  expect known_points(over(1.0, 2.0, 3), [1.0.nextafter(2.0), 2.0.nextafter(1.0)]).is_empty()
}

test "an input outside the range makes no grid point known" {
  expect known_points(over(1.0, 1.0 + 4.0 * F64.epsilon(), 5), [1.0.nextafter(0.0)]).is_empty()
}

test "the slack around a grid point doesn't overflow in a huge range" {
  top = F64.max_value()
  expect known_points(over(-top, top, 3), [3.5e293]) == [1]
  expect known_points(over(-top, top, 3), [3.7e293, top]) == [2]
}

test "the budget has to cover just the grid points that aren't known" {
  budget = each(-1..6)
  for (inputs, needed) in [(at([]), 5), (at([0.3]), 5), (at([0.0, 0.3, 0.75]), 3)] {
    known = Known.new(over(0.0, 1.0, 5, budget), inputs)
    expect known.leaves_affordable_grid() == (budget >= needed)
  }

  whole = Known.new(over(0.0, 1.0, 2, budget), at([0.0, 1.0]))
  expect whole.leaves_affordable_grid() == (budget >= 0)
}

test "a huge grid isn't counted to its end" {
  most = Int.max_value()
  expect not Known.new(over(0.0, 1.0, most), at([0.5])).leaves_affordable_grid()
  expect not Known.new(over(0.0, 1.0, most, most - 1), at([])).leaves_affordable_grid()
  expect Known.new(over(0.0, 1.0, most, most), at([0.5])).leaves_affordable_grid()
}
