// Roots of formulas that round their input or their output, and so move by stairs.

import random
import ../src/request { Request, Spacing }
import ./helpers/draws { any_resolution, between }
import ./helpers/reports { expect_touch, kinds }
import ./helpers/requests { by_ratio, over }
import ./helpers/searches { checked_search }

fn single_corner(x: F64, at: F64) -> F64 { F64((F32(x) - F32(at)).abs()) }

fn three_decimals(value: F64) -> F64 { (1000.0 * value).round() / 1000.0 }

test "a corner in single precision is a touch" {
  report = checked_search(over(0.0, 10.0, 11, 500, resolution: 1e-6), x => single_corner(x, 1.02))
  expect_touch(report, 1.02 - 2e-7, 1.02 + 2e-7)
}

test "a corner that's rounded to three decimals is a touch" {
  request = over(0.0, 10.0, 11, 500, resolution: 1e-6)
  report = checked_search(request, x => three_decimals((x - 1.01).abs()))
  expect_touch(report, 1.0095, 1.0105)
}

test "a corner in single precision or with three decimals is a touch at any hundredth" {
  request = over(0.0, 10.0, 11, 500, resolution: 1e-6)
  for hundredths in 101..=899 {
    at = F64(hundredths) / 100.0
    expect_touch(checked_search(request, x => single_corner(x, at)), at - 1e-6, at + 1e-6)

    printed = checked_search(request, x => three_decimals((x - at).abs()))
    expect_touch(printed, at - 5e-4, at + 5e-4)
  }
}

test "a rounded corner that stays clear of zero has no finding" {
  request = over(0.0, 10.0, 11, 500, resolution: 1e-6)
  expect kinds(checked_search(request, x => three_decimals((x - 1.01).abs() + 0.01))) == ""
}

test "a rounded corner that's steeper on one side is a touch" {
  (tolerance, low, high) = each((1e-9, 1.0035, 1.00405), (0.002, 1.0015, 1.00425))
  request = Request { ..over(0.0, 10.0, 11, 500, resolution: 1e-6), tolerance }
  report = checked_search(request, x => three_decimals(max(1.004 - x, 10.0 * (x - 1.004))))
  expect_touch(report, low, high)
}

test "a near miss whose rounding makes many floors doesn't take the budget" {
  at = 4.0 + F64(each(0..100)) * 0.00961
  report = checked_search(over(0.0, 10.0, 11, 500, resolution: 1e-10), x => {
    (y, a) = (F32(x), F32(at))
    F64(y * y - 2.0 * a * y + a * a + 5e-5)
  })

  expect kinds(report) == ""
}

type Rounding = output | output_down | input | single | single_times_a_slope

// A corner's sides have these slopes, and the formula rounds to a multiple of `unit`.
data Corner { at: F64, fall: F64, rise: F64, unit: F64 }

fn Corner.height(self, offset: F64) -> F64 { max(-@fall * offset, @rise * offset) }

fn Corner.value(self, x: F64, rounding: Rounding) -> F64 {
  match rounding {
    :output => @unit * (@height(x - @at) / @unit).round()
    :output_down => @unit * (@height(x - @at) / @unit).floor()
    :input => @height(@unit * ((x / @unit).round() - (@at / @unit).round()))
    :single => F64(F32(@height(F64(F32(x) - F32(@at)))))
    :single_times_a_slope => @height(F64(F32(x) - F32(@at))) * (1.0 + x / 10.0)
  }
}

test "any rounded corner is one touch, and doesn't take the budget" (seed: u64) {
  var rng = random.new(seed)
  (steep, unit) = (between(edit rng, 1.0, 100.0), between(edit rng, 1e-9, 0.1))
  (fall, rise) = [(1.0, 1.0), (1.0, steep), (steep, 1.0)][rng.below(3)]
  corner = Corner { at: 5.0 + 8.0 * rng.float(), fall, rise, unit }
  request = Request {
    ..by_ratio(4.0, 14.0, 11),
    spacing: each(Spacing.all),
    tolerance: if rng.below(2) == 0 { 1e-12 } else { unit * between(edit rng, 0.1, 2.0) },
    resolution: any_resolution(edit rng),
  }

  rounding = each(Rounding.all)
  report = checked_search(request, x => corner.value(x, rounding))
  reach = request.tolerance + unit + 2e-6
  expect_touch(report, corner.at - reach, corner.at + reach)
}
