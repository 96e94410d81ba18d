// Plain sign changes, and how closely they're narrowed.

import math { pi }
import ../src/request { Request }
import ./helpers/reports { expect_roots }
import ./helpers/requests { over }
import ./helpers/searches { checked_search }

test "each sign change is narrowed to the resolution, in a few calls" {
  report = checked_search(over(1.0, 10.0), x => x.sin())
  expect_roots(report, [pi, 2.0 * pi, 3.0 * pi])
  expect report.roots.all(root => root.evidence.high - root.evidence.low <= 1e-9)
  expect report.samples.size <= 11 + 3 * 7
}

test "a zero on the grid is one root" {
  zero = each(-1.0, 0.0, 1.0)
  expect_roots(checked_search(over(-1.0, 1.0), x => x - zero), [zero], margin: 0.0)
}

test "a sign change far from zero isn't a root" {
  expect_roots(checked_search(over(0.0, 1.0), x => if x < 0.35 { -1.0 } else { 1.0 }), [])
  expect_roots(checked_search(over(1.0, 2.0), x => x.tan()), [])
}

test "a value that equals the tolerance is within it" {
  request = Request { ..over(0.0, 1.0), tolerance: 0.5 }
  expect_roots(checked_search(request, x => if x < 0.35 { -0.5 } else { 9.0 }), [0.35])
  expect_roots(checked_search(request, x => if x < 0.35 { -0.500001 } else { 9.0 }), [])
}

test "values too small or too large to multiply still have signs" {
  scale = each(1e-300, 1e300)
  request = Request { ..over(1.0, 2.0), tolerance: scale * 1e-8 }
  expect_roots(checked_search(request, x => scale * (x * x - 2.0)), [2.0.sqrt()])
}

test "a resolution of zero narrows to neighboring doubles" {
  report = checked_search(over(1.0, 2.0, resolution: 0.0), x => x * x - 2.0)
  expect_roots(report, [2.0.sqrt()], margin: F64.epsilon())
  expect report.roots[0].evidence.high - report.roots[0].evidence.low == F64.epsilon()
}
