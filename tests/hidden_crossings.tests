// Crossings beside a root, where noise can give the samples nearest to that root either sign.

import ../src/request { Request }
import ./helpers { by_ratio, checked_search, expect_crossings, expect_roots, kinds, ten_steps }

test "a root on a grid point doesn't hide the crossing beside it, at a fine resolution" {
  request = each(ten_steps(1e-14), Request { ..by_ratio(1.25, 20.0, 5), resolution: 1e-14 })
  expect_crossings(checked_search(request, x => x * x - 9.7 * x + 23.5), [4.7, 5.0], 1e-8)
}

test "nor at a resolution of zero" {
  expect_crossings(checked_search(ten_steps(0.0), x => x * x - 17.8 * x + 79.2), [8.8, 9.0], 1e-8)
}

test "a true double root on a grid point is still one touch" {
  report = checked_search(ten_steps(each(1e-14, 0.0)), x => x * x - 10.0 * x + 25.0)
  expect kinds(report) == "touch"
  expect_roots(report, [5.0], margin: 1e-8)
}

test "single precision doesn't hide the crossing beside a root" {
  report = checked_search(Request { ..ten_steps(1e-6), tolerance: 1e-4 }, x => {
    y = F32(x)
    F64(y * y - 9.4 * y + 22.0)
  })

  expect_crossings(report, [4.4, 5.0], 1e-3)
}

test "nor does noise of a tenth of the tolerance" {
  request = Request { ..ten_steps(1e-8), tolerance: 1e-6 }
  report = checked_search(request, x => (x - 6.0) * (x - 5.6) + 1e-7 * (1e9 * x).sin())
  expect_crossings(report, [5.6, 6.0], 1e-3)
}
