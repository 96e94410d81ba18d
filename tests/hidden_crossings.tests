// Crossings beside a root, where noise can give the samples nearest to that root either sign.

import random
import ../src/request { Request, Spacing }
import ../src/sample { Sample }
import ./helpers/draws { any_resolution, between, either_sign, noise }
import ./helpers/reports { expect_crossings, expect_roots, is_finished, kinds, report_of }
import ./helpers/requests { by_ratio, over }
import ./helpers/searches { checked_search, checked_search_from }

test "a root on a grid point doesn't hide the crossing beside it, at a fine resolution" {
  range = each(over(0.0, 10.0, 11, 500), by_ratio(1.25, 20.0, 5))
  request = Request { ..range, resolution: 1e-14 }
  expect_crossings(checked_search(request, x => x * x - 9.7 * x + 23.5), [4.7, 5.0], 1e-8)
}

test "a root on a grid point doesn't hide the crossing beside it, at a resolution of zero" {
  request = over(0.0, 10.0, 11, 500, resolution: 0.0)
  expect_crossings(checked_search(request, x => x * x - 17.8 * x + 79.2), [8.8, 9.0], 1e-8)
}

test "a true double root on a grid point is still one touch" {
  request = over(0.0, 10.0, 11, 500, resolution: each(1e-14, 0.0))
  report = checked_search(request, x => x * x - 10.0 * x + 25.0)
  expect kinds(report) == "touch"
  expect_roots(report, [5.0], margin: 1e-8)
}

test "single precision doesn't hide the crossing beside a root" {
  request = Request { ..over(0.0, 10.0, 11, 500, resolution: 1e-6), tolerance: 1e-4 }
  report = checked_search(request, x => {
    y = F32(x)
    F64(y * y - 9.4 * y + 22.0)
  })

  expect_crossings(report, [4.4, 5.0], 1e-3)
}

test "noise of a tenth of the tolerance doesn't hide the crossing beside a root" {
  request = Request { ..over(0.0, 10.0, 11, 500, resolution: 1e-8), tolerance: 1e-6 }
  report = checked_search(request, x => (x - 6.0) * (x - 5.6) + 1e-7 * (1e9 * x).sin())
  expect_crossings(report, [5.6, 6.0], 1e-3)
}

type Root = simple | double | triple | corner

// A formula with such a root at 0, and a crossing at 1.
fn Root.with_crossing(self, u: F64) -> F64 {
  (u - 1.0) * match self {
    :simple => u
    :double => u * u
    :triple => u * u * u
    :corner => u.abs()
  }
}

// Plants a root at `at`, and a crossing less than `step` from it. Between them the formula gets
// over 16 tolerances from zero.
fn check_crossing_beside(edit rng: random.Rng, range: Request, root: Root, at: F64, step: F64) {
  tolerance = between(edit rng, 1e-12, 1e-3)
  request = Request { ..range, tolerance, resolution: any_resolution(edit rng), budget: 5000 }
  near = max(1e-5, min(request.resolution, 1.0 / 256.0) * 4.0)
  part = if rng.below(4) == 0 {
    1.0 - between(edit rng, 1e-9, 0.1)
  } else {
    between(edit rng, near, 1.0)
  }

  apart = part * step
  scale = either_sign(edit rng) * tolerance * between(edit rng, 160.0, 1e7)
  size = tolerance * if rng.below(2) == 0 { 0.499 } else { between(edit rng, 1e-8, 0.5) }

  known = [Sample { x: at, value: size * noise(at) }]
  report = report_of(checked_search_from(request, known, x => {
    scale * root.with_crossing((x - at) / apart) + size * noise(x)
  }))

  expect is_finished(report) and report.suspects.is_empty()

  // A crossing that's within the noise of an end of the range can't be seen to cross.
  expect report.roots.any(each => {
    is_at_end = [request.low, request.high].any(end => each.x.is_near(end, 0.01 * apart.abs()))
    ((each.x - at) / apart).is_near(1.0, 0.1) and (each.kind == :crossing or is_at_end)
  })

  expect report.roots.any(each => ((each.x - at) / apart).is_near(0.0, 0.5))
}

test "no root on a grid point hides a plain crossing, in noise under half the tolerance" (
  seed: u64,
) {
  var rng = random.new(seed)
  range = Request { ..by_ratio(4.0, 400.0, 11), spacing: each(Spacing.all) }
  index = rng.below(10)
  (start, end) = (range.grid_point(index), range.grid_point(index + 1))
  root = each(Root.all)
  check_crossing_beside(edit rng, range, root, start, end - start)
  check_crossing_beside(edit rng, range, root, end, start - end)
}

test "a simple root that's known doesn't hide a plain crossing, wherever it is" (seed: u64) {
  var rng = random.new(seed)
  at = 4.0 + rng.float()
  check_crossing_beside(edit rng, over(0.0, 10.0), :simple, at, either_sign(edit rng))
}
