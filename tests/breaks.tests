// Sign changes that are jumps or blowups, and steep roots that only look like them.

import math { pi }
import ../src/request { Request }
import ./helpers/reports { expect_roots, expect_suspects, kinds }
import ./helpers/requests { over }
import ./helpers/searches { checked_search }

test "poles are told apart from the roots between them" {
  report = checked_search(over(1.0, 7.0), x => x.tan())
  expect_roots(report, [pi, 2.0 * pi])
  expect_suspects(report, [(:blowup, pi / 2.0), (:blowup, 1.5 * pi)])
}

test "a jump is located, with samples that show both of its levels" {
  report = checked_search(over(0.0, 1.0), x => if x < 0.35 { -1.0 } else { 2.0 })
  expect_suspects(report, [(:jump, 0.35)])
  values = report.suspects[0].evidence.samples.map(sample => sample.value)
  expect values == [-1.0, -1.0, -1.0, -1.0, 2.0, 2.0, 2.0, 2.0]
}

test "a jump is still a jump if its sides slope toward zero or away from it" {
  (slope, size) = each((1.0, 1e-5), (1.0, 1.0), (-1.0, 1.0), (-1e-5, 1e-5))
  at = each(0.3, 0.35)
  report = checked_search(over(0.0, 1.0), x => slope * (x - at) + if x < at { -size } else { size })
  expect_suspects(report, [(:jump, at)])
}

test "a pole is a blowup whatever its order, strength or place, and the resolution" {
  (order, strength) = (each(0.34, 1.0, 3.0), each(1e-3, -1e6))
  (at, resolution) = (each(0.312345, 0.5 + 1e-13, 0.987), each(5.0, 1e-2, 1e-6, 1e-12))
  report = checked_search(Request { ..over(0.0, 1.0), resolution }, x => {
    strength * (x - at).sign() / (x - at).abs().pow(order)
  })

  expect_roots(report, [])
  expect_suspects(report, [(:blowup, at)], width: resolution)
}

test "a pole is a blowup at a resolution that's finer than the formula's own rounding" {
  exact = checked_search(over(1.0, 3.0, resolution: 0.0), x => (x + 100.0).tan())
  expect exact.suspects.map(suspect => suspect.kind) == [:blowup]

  single = checked_search(over(1.0, 3.0), x => F64(F32(x)).tan())
  expect single.suspects.map(suspect => suspect.kind) == [:blowup]
}

test "a pole on just one side is a blowup" {
  at = each(0.312345, 0.5, 0.55, 0.987)
  report = checked_search(over(0.0, 1.0), x => if x <= at { -1.0 } else { 1.0 / (x - at) })
  expect_suspects(report, [(:blowup, at)])
}

test "a steep root is followed past the resolution until it's within tolerance" {
  request = Request { ..over(0.0, 1.0), resolution: 1e-3, tolerance: 1e-4 }
  at = each(0.312345, 0.55, 0.987)
  for report in [
    checked_search(request, x => (x - at).cbrt()),
    checked_search(request, x => (300.0 * (x - at)).tanh()),
    checked_search(request, x => 1e9 * (x * x - at * at)),
  ] {
    expect_roots(report, [at], margin: 1e-6)
    expect_suspects(report, [])
  }
}

test "a jump on a grid point is a jump, though its side dies away within a step" {
  request = over(-3.0, 3.0, 7, resolution: 1e-6)
  report = checked_search(request, x => if x < 0.0 { -1.0 } else { (-5.0 * x).exp() })
  expect_suspects(report, [(:jump, 0.0)], width: 1e-6)
}

test "a resonance's root that's just off a grid point isn't taken for a pole" {
  at = 4.0 - 1e-11
  request = over(0.0, 10.0, resolution: 1e-4)
  report = checked_search(request, x => (x - at) / ((x - at).powi(2) + 1e-6))
  expect_roots(report, [at])
  expect_suspects(report, [])
}

test "a root at the foot of a step is found, though it's just off a grid point" {
  at = 4.0 - 1e-12
  report = checked_search(over(0.0, 10.0), x => if x < at { -1.0 } else { 1e4 * (x - at) })
  expect_roots(report, [at])
  expect_suspects(report, [])
}

test "a crossing that no double brings within tolerance is a jump" {
  report = checked_search(Request { ..over(1.0, 2.0), tolerance: 0.0 }, x => x * x - 2.0)
  expect_roots(report, [])
  expect_suspects(report, [(:jump, 2.0.sqrt())], width: F64.epsilon())
}

test "a pole that keeps its sign, and is never infinite at a sample, has no finding" {
  request = over(0.0, 10.0, 11, 500, resolution: 1e-8)
  expect kinds(checked_search(request, x => 1.0 / ((x - 4.3) * (x - 4.3)))) == ""
}

test "a sign change that only grows as a logarithm is a jump" {
  report = checked_search(over(0.0, 10.0, 11, 500, resolution: 1e-8), x => {
    height = 10.0 - (x - 4.321).abs().ln()
    if x < 4.321 { -height } else { height }
  })

  expect kinds(report) == "jump"
  expect_suspects(report, [(:jump, 4.321)], width: 1e-8)
}

test "a root that's steep on one side and a step on the other is followed past the resolution" {
  request = over(0.0, 1.0, resolution: 1e-4)
  (at, side) = (each(0.312345, 0.55, 0.987), each(1.0, -1.0))
  report = checked_search(request, x => if side * (x - at) < 0.0 { -1.0 } else { (x - at).abs() })
  expect_roots(report, [at])
  expect_suspects(report, [])
}
