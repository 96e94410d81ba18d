// Formulas whose values have noise in them, as those of an iterative solver do.

import random
import ./helpers { checked_search, over }

// Returns a number from -1 to 1 that depends on every bit of x.
fn noise(x: F64) -> F64 {
  var rng = random.new(x.bits())
  2.0 * rng.float() - 1.0
}

test "noise above the tolerance gives a cluster of findings, and doesn't use up the budget" {
  at = 0.02 + F64(each(0..20)) * 0.0481
  report = checked_search(over(0.0, 1.0), x => x - at + 1e-8 * noise(x))
  expect report.samples.size <= 400
  expect report.roots.size + report.suspects.size > 0
  expect report.roots.all(root => root.x.is_near(at, 2e-8))
  expect report.suspects.all(suspect => suspect.evidence.low.is_near(at, 2e-8))
}

test "noise that's a tenth of the tolerance doesn't use up the budget around a triple root" {
  at = 4.0 + F64(each(0..200)) * 0.00481
  report = checked_search(over(0.0, 10.0), x => (x - at).powi(3) + 1e-10 * noise(x))
  expect report.unexamined.is_empty()
  expect report.samples.size <= 150
}
