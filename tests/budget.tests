// Searches whose budget runs out.

import math { pi }
import ../src/request { Request }
import ./helpers/reports { expect_roots }
import ./helpers/requests { over }
import ./helpers/searches { checked_search }

// It's undefined below 0, and has a pole at 1.23, a jump at 2.5, a double root at 3.14 and a root
// at 4.6.
fn troubled(x: F64) -> F64 {
  if x < 2.5 { (1.0 + x.sqrt()) / (1.23 - x) } else { (x - 3.14).powi(2) * (4.6 - x) }
}

test "what the budget didn't reach is reported as unfinished" {
  report = checked_search(over(-1.0, 5.0, 14, budget: 14), troubled)
  expect report.roots.is_empty() and report.suspects.is_empty()
  expect report.unexamined.map(stretch => stretch.kind) == [
    :undefined,
    :unfinished_gap,
    :unfinished_dip,
    :unfinished_sign_change,
    :unfinished_sign_change,
    :unfinished_dip,
    :unfinished_sign_change,
  ]
}

test "an unfinished stretch is listed before an undefined one that's to its right" {
  report = checked_search(over(0.0, 1.0, budget: 11), x => (0.85 - x).sqrt() - 0.8)
  expect report.unexamined.first()?.kind == :unfinished_sign_change
  expect report.unexamined.any(stretch => stretch.kind == :undefined)
}

test "with any budget, each feature is found or is in an unfinished stretch" {
  full = checked_search(over(-1.0, 5.0, 14), troubled)
  expect_roots(full, [3.14, 4.6], margin: 1e-5)
  expect full.suspects.map(suspect => suspect.kind) == [:blowup, :jump]
  expect full.unexamined.size == 1

  for budget in 14..=full.samples.size {
    report = checked_search(Request { ..over(-1.0, 5.0, 14), budget }, troubled)
    is_unfinished = [1.23, 2.5, 3.14, 4.6].map(x => {
      report.unexamined.any(each => each.evidence.low <= x <= each.evidence.high)
    })

    expect is_unfinished[0] or report.suspects.has(full.suspects[0])
    expect is_unfinished[1] or report.suspects.has(full.suspects[1])
    expect is_unfinished[2] or report.roots.any(root => root.x.is_near(3.14, 1e-4))
    expect is_unfinished[3] or report.roots.any(root => root.x.is_near(4.6, 1e-9))
    if budget == full.samples.size { expect report.unexamined.size == 1 }
  }
}

test "poles don't use up the budget ahead of roots" {
  report = checked_search(over(1.0, 10.0, 20, budget: 80), x => x.tan())
  expect_roots(report, [pi, 2.0 * pi, 3.0 * pi])
  expect report.unexamined.map(stretch => stretch.kind) == List.filled(3, :unfinished_sign_change)
}

test "a sample within tolerance is one root, even if its sign changes are unfinished" {
  report = checked_search(over(-1.0, 1.0, budget: 11), x => x * x - 1e-12)
  expect_roots(report, [0.0])
  expect report.unexamined.map(stretch => stretch.kind) == List.filled(2, :unfinished_sign_change)
}

test "endless roots stop at the budget" {
  report = checked_search(over(0.0, 1.0, 200, budget: 250), x => (1.0 / x).sin())
  expect report.samples.size == 250
}
