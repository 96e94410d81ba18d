// Failures, infinities and exact zeros, and the edges of their stretches.

import ../src/request { Request }
import ./helpers/reports { expect_roots, expect_suspects, expect_undefined, kinds, report_of }
import ./helpers/requests { over }
import ./helpers/searches { checked_search, checked_search_from }

test "a formula that always fails is one stretch, and costs only the grid" {
  report = checked_search(over(0.0, 1.0), _ => F64.nan())
  expect_undefined(report, [(0.0, 1.0)])
  expect report.samples.size == 11
}

test "the edges of each undefined stretch are located" {
  report = checked_search(over(-2.0, 2.0), x => 1.0 + (1.0 - x * x).sqrt())
  expect_undefined(report, [(-2.0, -1.0), (1.0, 2.0)])
  expect_roots(report, [])
}

test "a root between the last sample and an edge is found" {
  report = checked_search(over(-1.0, 1.0, 10), x => x.ln() + 10.0)
  expect_roots(report, [(-10.0).exp()])
}

test "a sign change across a hole isn't a root" {
  report = checked_search(over(0.0, 1.0), x => if 0.34 < x < 0.36 { F64.nan() } else { x - 0.35 })
  expect_undefined(report, [(0.34, 0.36)])
  expect_roots(report, [])
  expect_suspects(report, [])
}

test "a root beside a hole that the narrowing fell into is still found" {
  report =
    checked_search(over(0.0, 1.0, 2), x => if 0.2 < x < 0.3 { F64.nan() } else { x * x - 0.25 })
  expect_undefined(report, [(0.2, 0.3)])
  expect_roots(report, [0.5])
}

test "a root at the very edge is found" {
  report = checked_search(over(0.0, 1.0), x => (x - 0.35).sqrt())
  expect_roots(report, [0.35], margin: 0.0)
  expect_undefined(report, [(0.0, 0.35)])
}

test "an infinite value is a blowup, with or without a sign change" {
  power = each(1, 2)
  report = checked_search(over(-1.0, 1.0), x => 1.0 / x.powi(power))
  expect_suspects(report, [(:blowup, 0.0)])
  expect_roots(report, [])
}

test "an infinite value is listed between the jumps on each side of it" {
  report = checked_search(over(-1.0, 1.0), x => if x.abs() < 0.5 { 1.0 / (x * x) } else { -1.0 })
  expect_suspects(report, [(:jump, -0.5), (:blowup, 0.0), (:jump, 0.5)])
}

test "a root is found between two overflows" {
  report = checked_search(over(-1.0, 1.0, 2), x => (1e4 * (x - 0.35)).sinh())
  expect_roots(report, [0.35])
  expect_suspects(report, [(:blowup, -1.0), (:blowup, 1.0)], width: 2.0)
}

test "a zero between overflows of opposite signs is a crossing" {
  request = over(-1.0, 1.0, 3, budget: 3)
  expect checked_search(request, x => (1e4 * x).sinh()).roots.map(root => root.kind) == [:crossing]
  expect checked_search(request, x => (1e4 * x).cosh() - 1.0).roots.map(root => root.kind)
    == [:touch]
}

test "a zero on the grid doesn't hide a root next to it" {
  other = each(0.001, -0.001)
  report = checked_search(over(-1.0, 1.0), x => x * (x - other))
  expect_roots(report, [min(0.0, other), max(0.0, other)])
}

test "a zero on the grid costs one call on each side, or two if the first could be noise" {
  expect checked_search(over(-1.0, 1.0), x => 2.0 * x).samples.size == 11 + 2
  expect checked_search(over(-1.0, 1.0), x => x).samples.size == 11 + 4
}

test "a stretch of zeros is one root, whose edges are located" {
  report = checked_search(over(0.0, 1.0), x => max(x - 0.52, 0.0) + min(x - 0.47, 0.0))
  expect report.roots.size == 1
  expect report.roots[0].evidence.low.is_near(0.47, 1e-9)
  expect report.roots[0].evidence.high.is_near(0.52, 1e-9)
}

test "a pole at which the formula fails is one undefined stretch" {
  request = over(0.0, 10.0, 11, 500, resolution: 1e-8)
  report = checked_search(request, x => if x == 5.0 { F64.nan() } else { 1.0 / (x - 5.0) })
  expect kinds(report) == "undefined"
  expect_undefined(report, [(5.0, 5.0)], margin: 1e-8)
}

test "a root at an edge that no double brings within tolerance is found by a looser one" {
  request = over(0.0, 2.0, 11, 500, resolution: 1e-8)
  strict = checked_search(request, x => (2.0 - x * x).sqrt())
  expect kinds(strict) == "undefined"
  expect_undefined(strict, [(2.0.sqrt(), 2.0)], margin: 1e-8)

  looser = Request { ..request, tolerance: 1e-7, budget: 0 }
  loose = report_of(checked_search_from(looser, strict.samples, x => (2.0 - x * x).sqrt()))
  expect kinds(loose) == "touch undefined" and "{loose.unexamined}" == "{strict.unexamined}"
  expect_roots(loose, [2.0.sqrt()], margin: 1e-8)
}
