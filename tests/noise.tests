// Formulas whose values have noise in them, as those of an iterative solver do.

import random
import ../src/request { Request }
import ./helpers/draws { between, noise }
import ./helpers/reports { expect_roots }
import ./helpers/requests { over }
import ./helpers/searches { checked_search }

test "noise above the tolerance gives a cluster of findings, and doesn't use up the budget" {
  at = 0.02 + F64(each(0..20)) * 0.0481
  report = checked_search(over(0.0, 1.0), x => x - at + 1e-8 * noise(x))
  expect report.samples.size <= 400
  expect report.roots.size + report.suspects.size > 0
  expect report.roots.all(root => root.x.is_near(at, 2e-8))
  expect report.suspects.all(suspect => suspect.evidence.low.is_near(at, 2e-8))
}

test "noise that's a tenth of the tolerance doesn't use up the budget around a triple root" {
  at = 4.0 + F64(each(0..200)) * 0.00481
  report = checked_search(over(0.0, 10.0), x => (x - at).powi(3) + 1e-10 * noise(x))
  expect report.unexamined.is_empty()
  expect report.samples.size <= 150
}

test "any root in noise under half the tolerance is found, within 500 calls" (seed: u64) {
  check_roots_in_noise(seed)
}

test "a root whose noise makes many twins is found, within 500 calls" { check_roots_in_noise(528) }

fn check_roots_in_noise(seed: u64) {
  var rng = random.new(seed)
  request = Request { ..over(0.0, 10.0), resolution: between(edit rng, 1e-16, 1e-3) }
  size = request.tolerance * between(edit rng, 1e-3, 0.5)
  at = 4.0 + rng.float()
  for power in 1..=5 {
    report = checked_search(request, x => (x - at).powi(power) + size * noise(x))
    expect report.samples.size <= 500
    expect report.suspects.is_empty() and not report.roots.is_empty()
  }
}

test "a shallow dip beside a root isn't taken for noise" {
  request = Request { ..over(0.0, 10.0), tolerance: 3.2e-8, resolution: 1e-12 }
  (first, second) = (4.382069097, 4.382085595)
  report = checked_search(request, x => 0.0186 * ((x - first) * (x - second)).abs().sqrt())
  expect_roots(report, [first, second], margin: 2e-7)
}

test "noise makes samples cluster, but looking past them as twins costs little" {
  // The limits are about a tenth more than a search takes that ignores twins.
  (power, size, usual) = each((1, 1e-8, 50), (2, 5e-10, 20), (5, 5e-10, 55))
  request = over(0.0, 10.0, resolution: 1e-8)
  calls = List.filled_by(200, place => {
    at = 4.0 + (F64(place) + 0.37) / 200.0
    checked_search(request, x => (x - at).powi(power) + size * noise(x)).samples.size - 11
  })

  expect calls.sum() <= usual * calls.size
}
