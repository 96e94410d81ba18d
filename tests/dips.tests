// Roots that no sign change in the grid shows: touches, close pairs and flat stretches.

import math { pi }
import ../src/request { Request }
import ./helpers/reports { expect_roots, expect_undefined }
import ./helpers/requests { over }
import ./helpers/searches { checked_search }

test "two roots between the same two samples are both found" {
  (at, apart) = (each(0.002, 0.312, 0.345, 0.985), each(1e-2, 1e-4, 1e-7))
  sign = each(1.0, -1.0)
  request = Request { ..over(0.0, 1.0), tolerance: 1e-16 }
  report = checked_search(request, x => sign * (x - at) * (x - at - apart))
  expect_roots(report, [at, at + apart])
  expect report.roots.all(root => root.kind == :crossing)
}

test "a double root is one touch" {
  report = checked_search(over(1.0, 7.0), x => x.sin().powi(2))
  expect_roots(report, [pi, 2.0 * pi], margin: 1e-5)
  expect report.roots.all(root => root.kind == :touch)
  expect report.samples.size <= 11 + 2 * 16
}

test "a double root that rounding makes ragged is still one root" {
  at = 0.02 + F64(each(0..100)) * 0.00961
  report = checked_search(over(0.0, 1.0), x => x * x - 2.0 * at * x + at * at)
  expect_roots(report, [at], margin: 1e-7)
  expect report.roots[0].kind == :touch
}

test "sign changes are one root only if the formula stays within tolerance between them" {
  at = each(0.3, 0.3 + 1e-12, 0.312)
  close = checked_search(over(0.0, 1.0), x => (x - at) * (x - at - 1e-5))
  expect close.roots.size == 1
  expect close.roots[0].evidence.low <= at and at + 1e-5 <= close.roots[0].evidence.high

  apart = each(1e-4, 1e-3, 1e-2)
  expect_roots(checked_search(over(0.0, 1.0), x => (x - at) * (x - at - apart)), [at, at + apart])
}

test "sign changes a grid step apart are separate, however small the values" {
  expect_roots(checked_search(over(1.0, 10.0), x => 1e-12 * x.sin()), [pi, 2.0 * pi, 3.0 * pi])
}

test "a sharp touch is followed past the resolution" {
  report = checked_search(over(0.0, 1.0, resolution: 1e-3), x => 50.0 * (x - 0.312).abs())
  expect_roots(report, [0.312])
}

test "each dip that comes within tolerance is a root of its own" {
  report = checked_search(over(1.0, 10.0, 20), x => x.sin().powi(2) + 5e-10)
  expect_roots(report, [pi, 2.0 * pi, 3.0 * pi], margin: 3e-5)
}

test "a dip that stops short of the tolerance isn't a root" {
  expect_roots(checked_search(over(0.0, 1.0), x => (x - 0.312).powi(2) + 2e-9), [])
  expect_roots(
    checked_search(over(0.0, 1.0), x => (x - 0.312).powi(2) + 5e-10),
    [0.312],
    margin: 3e-5,
  )
}

test "a dip that's far from zero costs nothing" {
  expect checked_search(over(0.0, 1.0), x => (x - 0.312).powi(2) + 10.0).samples.size == 11
}

test "a narrow dip is found from its rim" {
  report = checked_search(over(0.0, 1.0), x => 1.0 - 2.0 * (-((x - 0.33) / 0.015).powi(2)).exp())
  half_width = 0.015 * 2.0.ln().sqrt()
  expect_roots(report, [0.33 - half_width, 0.33 + half_width])
}

test "a dip exactly halfway between two samples is found" {
  at = each(0.5, 3.5, 9.5)
  expect_roots(checked_search(over(0.0, 10.0), x => (x - at).powi(2) - 0.01), [at - 0.1, at + 0.1])
}

test "a dip nearly halfway along the first or last gap is found" {
  at = each(0.0499, 0.0501, 0.9499, 0.9501)
  expect_roots(checked_search(over(0.0, 1.0), x => (x - at).abs()), [at])
}

test "a dip just inside an undefined stretch's edge is found" {
  report = checked_search(over(-1.0, 1.0), x => (x.sqrt() - 0.1) * (x.sqrt() - 0.2))
  expect_roots(report, [0.01, 0.04])
  expect_undefined(report, [(-1.0, 0.0)])
}

test "roots on neighboring grid points are separate" {
  power = each(1, 2)
  report = checked_search(over(0.0, 4.0, 5), x => (pi * x).sin().powi(power))
  expect_roots(report, [0.0, 1.0, 2.0, 3.0, 4.0])
}

test "a stretch that's within tolerance throughout is one flat root" {
  for report in [
    checked_search(over(0.0, 1.0), _ => 0.0),
    checked_search(over(0.0, 1.0), _ => 1e-10),
    checked_search(over(0.0, 100.0), x => (-x).exp()),
  ] {
    expect report.roots.map(root => root.kind) == [:flat]
    expect report.samples.size <= 23
  }
}

test "a stretch that's zero but for rounding has about as many roots as README.md says" {
  // The count depends on the last bits of sin and cos, which differ from one library to another.
  request = over(0.0, 10.0, 1000, budget: 100_000, resolution: 1e-8)
  report = checked_search(request, x => x.sin().powi(2) + x.cos().powi(2) - 1.0)
  expect 350 <= report.roots.size <= 370
}

test "an exact zero is a crossing only if the signs around it differ" {
  expect checked_search(over(-1.0, 1.0), x => x).roots.map(root => root.kind) == [:crossing]
  expect checked_search(over(-1.0, 1.0), x => x * x).roots.map(root => root.kind) == [:touch]
  expect checked_search(over(0.0, 1.0), x => x).roots.map(root => root.kind) == [:touch]
}

test "a staircase costs a few calls in its floor, or none if the grid has quartered that" {
  (stair, calls) = each((2.0, 4), (3.0, 0))
  report = checked_search(over(0.0, 10.0), x => 1.0 + ((x - 5.0).abs() / stair).floor())
  expect report.samples.size == 11 + calls
}

test "a resolution that's coarser than the grid loses no root, and splits none" {
  coarse = over(0.0, 1.0, resolution: 5.0)
  expect_roots(checked_search(coarse, x => (x - 0.0499).abs()), [0.0499])
  expect_roots(checked_search(coarse, x => (x - 0.95).ln() + 5.0), [0.95 + (-5.0).exp()])
  expect checked_search(coarse, x => max(x - 0.55, 0.0)).roots.map(root => root.kind) == [:flat]
}
