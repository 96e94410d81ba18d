// Dips beside twins, which are samples whose inputs differ only by rounding.

import ../src/report { Report }
import ../src/request { Request }
import ../src/sample { Sample }
import ./helpers/reports { expect_crossings, expect_roots, is_same_report, kinds, report_of }
import ./helpers/requests { over, samples_at }
import ./helpers/searches { checked_search_from }

const pair: List<F64> = [0.3, 0.30000000000000004]

// Searches with the formula's own values known at these inputs.
fn search_knowing(request: Request, inputs: [F64], formula: fn(F64) -> F64) -> Report {
  known = inputs.map(x => Sample { x, value: formula(x) })
  report_of(checked_search_from(request, known, formula))
}

// Returns the grid's samples, as if they'd been saved as text with this many significant digits.
fn saved_grid(request: Request, digits: Int, formula: fn(F64) -> F64) -> List<Sample> {
  List.filled_by(request.grid_points, index => {
    x = request.grid_point(index)
    Sample { x: rounded(x, digits), value: rounded(formula(x), digits) }
  })
}

fn rounded(x: F64, digits: Int) -> F64 {
  exponent = x.abs().log10().floor().to_int() else return x
  x.to_fixed(digits - 1 - exponent).to_float() else panic("it was written as a number")
}

test "a grid that was saved with too few digits doesn't hide two crossings" {
  request = over(0.0, 3.0, 20, 200, resolution: 1e-8)
  known = saved_grid(request, each(12, 6), x => 0.9999 - (x - 1.3).cos())
  report = report_of(checked_search_from(request, known, x => 0.9999 - (x - 1.3).cos()))
  expect_crossings(report, [1.28586, 1.31414], margin: 5e-6)
}

test "a grid that was saved with too few digits doesn't hide a touch" {
  request = over(0.0, 3.0, 20, 200, resolution: 1e-8)
  known = saved_grid(request, each(15, 12, 6), x => 1.0 - (x - 2.5).cos())
  report = report_of(checked_search_from(request, known, x => 1.0 - (x - 2.5).cos()))
  expect kinds(report) == "touch"
  expect_roots(report, [2.5], margin: 5e-5)
}

test "twins don't hide a dip on their right, and both are kept" {
  request = over(0.0, 1.0, 11, 200, resolution: 1e-8)
  report = search_knowing(request, pair, x => 0.9999 - (x - 0.33).cos())
  expect_crossings(report, [0.31586, 0.34414], margin: 5e-6)
  expect pair.all(x => report.samples.any(sample => sample.x == x))

  again = checked_search_from(request, report.samples, x => 0.9999 - (x - 0.33).cos())
  expect again.new_calls == 0 and is_same_report(report_of(again), report)
}

test "twins don't hide a dip on their left" {
  request = over(0.0, 1.0, 11, 200, resolution: 1e-8)
  report = search_knowing(request, pair, x => 0.9999 - (x - 0.27).cos())
  expect_crossings(report, [0.25586, 0.28414], margin: 5e-6)
}

test "three twins don't hide a dip of negative values" {
  request = over(0.0, 1.0, 11, 200, resolution: 1e-8)
  inputs = [0.29999999999999993, 0.3, 0.30000000000000004]
  report = search_knowing(request, inputs, x => (x - 0.33).cos() - 0.9999)
  expect_crossings(report, [0.31586, 0.34414], margin: 5e-6)
}

test "a twin of the range's end doesn't hide a dip, and the end is still called" {
  request = over(0.0, 0.30000000000000004, 4, 200, resolution: 1e-8)
  report = search_knowing(request, [0.3], x => 0.9999 - (x - 0.28).cos())
  expect_crossings(report, [0.26586, 0.29414], margin: 5e-6)
  expect report.samples.last()?.x == request.high
}

test "a dip beside twins is unfinished if there's no budget for it" {
  inputs = List.filled_by(11, i => F64(i) / 10.0) + [0.30000000000000004]
  request = over(0.0, 1.0, 11, 0, resolution: 1e-8)
  report = search_knowing(request, inputs, x => 0.9999 - (x - 0.33).cos())
  expect report.samples.size == inputs.size and kinds(report) == "unfinished_gap unfinished_gap"
  expect report.unexamined.map(each => (each.evidence.low, each.evidence.high))
    == [(0.2, 0.3), (0.30000000000000004, 0.4)]
}

test "twins in a dip that's far from zero cost little" {
  request = over(0.0, 1.0, 11, 200, resolution: 1e-8)
  report = search_knowing(request, pair, x => 2.0 - (x - 0.33).cos())
  expect kinds(report) == "" and report.samples.size - pair.size <= 20
}

test "twins at a root don't hide the next one, even if one of them is zero or has the other sign" {
  request = over(0.0, 1.0, 11, 200, resolution: each(1e-8, 0.0))
  known = [
    Sample { x: pair[0], value: each(1e-17, 0.0, -1e-17) },
    Sample { x: pair[1], value: 1e-17 },
  ]

  report = report_of(checked_search_from(request, known, x => (x - 0.3) * (x - 0.33)))
  expect_crossings(report, [0.3, 0.33], margin: 5e-6)
}

test "twins that tie on each side of a narrow sign change don't make a jump of its root" {
  request = over(0.0, 1.0, 11, 200, resolution: 1e-4)
  inputs = [0.31582, 0.31582 + 1e-16, 0.31589, 0.31589 + 1e-16]
  report = search_knowing(request, inputs, x => 0.9999 - (x - 0.33).cos())
  expect_crossings(report, [0.31586, 0.34414], margin: 5e-6)
}

test "samples are twins if they're within 1/256 of the gap beside them" {
  (apart, expected) = each((1.0 / 257.0, "unfinished_gap"), (1.0 / 255.0, ""))
  known = samples_at([(-apart, 0.999), (0.0, 1.0), (1.0, 1.1)])
  request = over(-apart, 1.0, 2, 0, resolution: 1e-8)
  report = report_of(checked_search_from(request, known, _ => 1.0))
  expect kinds(report) == expected
}

test "a rounded copy doesn't hide a dip once the gap beside it has been narrowed" {
  // The second step from the copy lands across the dip, at nearly the same height.
  at = 0.8001999497489538
  known = [Sample { x: 0.800009869333, value: (1.0 - (0.8 - at).cos()) * (1.0 - 1e-9) }]
  request = over(0.0, 1.0, 11, 200, resolution: 1e-8)
  report = report_of(checked_search_from(request, known, x => 1.0 - (x - at).cos()))
  expect_roots(report, [at], margin: 5e-5)
}

// `checked_search_from` fails if a call is made between two failures.
test "twins at an edge cost no call inside the undefined stretch" {
  known = [Sample { x: 0.2999999, value: 0.002 }, Sample { x: 0.3, value: 0.001 }]
  _ = checked_search_from(over(0.0, 1.0, 11, 200, resolution: 1e-8), known, x => {
    if x > 0.3 { F64.nan() } else { 0.301 - x }
  })
}

test "twins beside a gap that two sign changes probe cost no call between failures" {
  known = [(-2e-9, -1.0), (-1e-9, -1.0), (0.0, 2.0), (2e-6, 1.0), (2.001e-6, -1.0), (2.0, 5.0)]
  samples = samples_at(known)
  _ = checked_search_from(over(-2e-9, 2.0, 2, 20, resolution: 1e-8), samples, _ => F64.nan())
}
