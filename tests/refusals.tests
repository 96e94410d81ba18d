// Requests that are refused, and the reasons that they're given.

import ../roots { search }
import ../src/request { Request }
import ../src/sample { Sample }
import ./helpers/requests { by_ratio, over, samples_at }
import ./helpers/searches { refusal }

test "a bad request is refused before any call" {
  good = over(0.0, 1.0)
  bad = each(-1.0, F64.nan(), F64.infinity())
  var calls = 0
  for (request, reason) in [
    (Request { ..good, high: bad }, "bad_range"),
    (Request { ..good, low: -F64.infinity() }, "bad_range"),
    (Request { ..good, tolerance: bad }, "bad_tolerance"),
    (Request { ..good, resolution: bad }, "bad_resolution"),
    (Request { ..good, grid_points: 1 }, "grid_too_small"),
    (Request { ..good, budget: 10 }, "budget_too_small"),
  ] {
    var refusal = ""
    _ = search(request, x => {
      calls += 1
      x
    }) catch fault {
      refusal = fault.name
    }

    expect refusal == reason
  }

  expect calls == 0
}

test "a ratio grid has to begin above zero" {
  (low, high) = each((0.0, 1.0), (-0.0, 1.0), (0.0, 0.0), (-1.0, 1.0), (-10.0, -1.0))
  expect refusal(by_ratio(low, high, 7), []) == "low_not_positive"
}

test "samples that conflict or have no finite input are refused" {
  request = over(-1.0, 1.0, 3, 100, resolution: 1e-8)
  expect refusal(request, samples_at([(0.0, 1.0), (-0.0, 2.0)])) == "conflicting_samples"

  x = each(F64.nan(), F64.infinity(), -F64.infinity())
  expect refusal(request, samples_at([(x, 1.0)])) == "bad_known_input"
}

test "a refusal gives the first reason that applies" {
  var known = samples_at([(0.5, 1.0), (0.5, 2.0), (F64.nan(), 1.0)])
  var request = Request {
    low: 2.0,
    high: 1.0,
    tolerance: -1.0,
    resolution: -1.0,
    grid_points: 1,
    budget: 0,
  }

  expect refusal(request, known) == "bad_range"
  request.low = 0.0
  expect refusal(request, known) == "bad_tolerance"
  request.tolerance = 0.0
  expect refusal(request, known) == "bad_resolution"
  request.resolution = 0.0
  expect refusal(request, known) == "grid_too_small"
  request.grid_points = 2
  expect refusal(request, known) == "bad_known_input"
  known.truncate(2)
  expect refusal(request, known) == "conflicting_samples"
  known.truncate(1)
  expect refusal(request, known) == "budget_too_small"
}

test "low_not_positive comes after a bad grid, and before bad known samples or a small budget" {
  expect refusal(by_ratio(0.0, -1.0, 7), []) == "bad_range"
  expect refusal(by_ratio(0.0, 1.0, 1), []) == "grid_too_small"
  expect refusal(by_ratio(0.0, 1.0, 7, 3), []) == "low_not_positive"

  bad = [Sample { x: 0.5, value: 1.0 }, Sample { x: each(0.5, F64.nan()), value: 2.0 }]
  expect refusal(by_ratio(0.0, 1.0, 7), bad) == "low_not_positive"
}
