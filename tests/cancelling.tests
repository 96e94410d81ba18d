// What a root costs if the formula's terms cancel there, and leave only their rounding.

import random
import ../src/request { Request, Spacing }
import ./helpers/draws { any_resolution }
import ./helpers/reports { expect_touch, kinds }
import ./helpers/requests { by_ratio, over }
import ./helpers/searches { checked_search }

test "a double root that's expanded costs at most 100 calls" {
  (at, request) = each(
    (3.4, over(0.0, 10.0, 11, 500, resolution: 1e-10)),
    (3.392, over(1.0, 7.0, 100, budget: 500, resolution: 1e-15)),
    (3.392, over(1.0, 7.0, 100, budget: 500, resolution: 0.0)),
    (4.4, Request { ..by_ratio(0.01, 10.0, 31), resolution: 1e-10 }),
  )

  report = checked_search(request, x => x * x - 2.0 * at * x + at * at)
  expect_touch(report, at - 4e-5, at + 4e-5)
  expect report.samples.size <= request.grid_points + 100
}

// Formulas whose terms cancel at a root, so that the values there are a few multiples of one unit.
table Cancelling | findings: Str {
  square         | "touch"
  pair           | "crossing crossing"
  cosh           | "touch"
  exp            | "touch"
}

fn Cancelling.value(self, x: F64, at: F64) -> F64 {
  match self {
    :square => x * x - 2.0 * at * x + at * at
    :pair => x * x - (2.0 * at + 0.01) * x + at * (at + 0.01)
    :cosh => x.exp() / at.exp() + at.exp() / x.exp() - 2.0
    :exp => x.exp() / at.exp() - 1.0 - x + at
  }
}

test "no root whose noise is far under the tolerance costs over 100 calls" (seed: u64) {
  var rng = random.new(seed)
  formula = each(Cancelling.all)
  for _ in 0..20 {
    range = Request {
      ..by_ratio(1.0, 10.0, 11 + rng.below(30)),
      spacing: Spacing.all[rng.below(2)],
    }

    request = Request { ..range, resolution: any_resolution(edit rng) }
    at = 2.0 + 7.0 * rng.float()
    report = checked_search(request, x => formula.value(x, at))
    expect report.samples.size <= request.grid_points + 100
    expect kinds(report) == formula.findings
  }
}
