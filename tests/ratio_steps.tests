// The rules that speak of a grid step, on a grid whose steps differ.

import random
import ../src/request { Request }
import ../src/sample { Sample }
import ./helpers/draws { between }
import ./helpers/reports { kinds, report_of }
import ./helpers/requests { by_ratio }
import ./helpers/searches { checked_search, checked_search_from }

// Crosses zero, and stays there from `from` to `to`.
fn shelf(x: F64, from: F64, to: F64) -> F64 { min(0.0, x / from - 1.0) + max(0.0, x / to - 1.0) }

test "a root is flat if it lasts for steps, however narrow they are" {
  request = by_ratio(1e-9, 1.0, 19)
  low = checked_search(request, x => min(0.0, x.log10() + 7.2) + max(0.0, x.log10() + 4.8))
  expect kinds(low) == "flat"
  expect kinds(checked_search(request, x => min(0.0, x - 0.5) + max(0.0, x - 0.51))) == "crossing"
}

test "a flat root takes 0.7 of the step that it's in, or of the lowest that it meets" {
  point = F64.from_decimal(1, each(-8..-1))
  (from, to, kind) =
    each((2.0, 8.2, "crossing"), (2.0, 8.4, "flat"), (9.0, 15.2, "crossing"), (9.0, 15.4, "flat"))
  report = checked_search(by_ratio(1e-9, 1.0, 10), x => shelf(x, from * point, to * point))
  expect kinds(report) == kind
}

test "a coarse resolution is sharpened to 1/256 of the step around a jump" {
  request = Request { ..by_ratio(1e-9, 1.0, 10), resolution: 1.0 }
  report = checked_search(request, x => if x < 3e-8 { -1.0 } else { 1.0 })
  expect kinds(report) == "jump"

  ends = report.suspects[0].evidence
  expect ends.low < 3e-8 <= ends.high and ends.high - ends.low <= 3.6e-10
}

test "an edge is located to 1/256 of its own step, and no closer" (seed: u64) {
  var rng = random.new(seed)
  request = Request { ..by_ratio(1e-9, 1.0, 10), resolution: 1.0 }
  at = between(edit rng, 1.1e-9, 0.9)
  report = checked_search(request, x => if x < at { 1.0 } else { F64.nan() })
  expect kinds(report) == "undefined"

  // Rounding may leave eight halvings just short, so there can be a ninth.
  shown = report.unexamined[0].evidence.samples
  step = 9.0 * 10.0.pow(at.log10().floor())
  expect step / 513.0 < shown[1].x - shown[0].x < step / 255.9
}

test "two zeros with nothing outside the tolerance between them are parted by their own step" {
  point = F64.from_decimal(1, each(-8..0))
  (far, roots) = each((8.2, 1), (8.4, 2))
  zeros = [2.0 * point, far * point]
  progress = checked_search_from(
    by_ratio(1e-9, 1.0, 10),
    zeros.map(x => Sample { x, value: 0.0 }),
    x => if zeros[0] < x < zeros[1] { 1e-10 } else { 1.0 },
  )
  expect report_of(progress).roots.size == roots
}

test "a pole's stairs are taken for rounding if they're narrow for their own step" {
  at = F64.from_decimal(3, each(-8..0))
  (stair, kind) = each((1e-5, "blowup"), (0.1, "jump"))
  request = Request { ..by_ratio(1e-9, 1.0, 10), tolerance: 0.0, resolution: 0.0 }
  report = checked_search(request, x => 1.0 / (((x / at - 1.0) / stair).floor() + 0.5))
  expect kinds(report) == kind
}
