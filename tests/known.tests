// Searches that start from known samples.

import ../src/request { Request }
import ./helpers/reports {
  expect_crossings, expect_roots, expect_undefined, is_finished, is_same_report, kinds, report_of,
}
import ./helpers/requests { over, samples_at }
import ./helpers/searches { checked_search, checked_search_from, refusal }

test "a finished report's samples give the same report with no call" {
  request = over(-1.0, 5.0, 20, 100, resolution: 1e-6)
  first = checked_search_from(request, [], x => x.ln() - 1.0)
  expect first.new_calls == 43 and kinds(report_of(first)) == "crossing undefined"
  expect_roots(report_of(first), [2.71828], margin: 1e-5)
  expect is_same_report(report_of(first), checked_search(request, x => x.ln() - 1.0))

  known = report_of(first).samples.reversed()
  again = checked_search_from(Request { ..request, budget: each(100, 0) }, known, x => x.ln() - 1.0)
  expect again.new_calls == 0 and is_same_report(report_of(again), report_of(first))
}

test "a search goes on after its budget has run out" {
  request = over(0.0, 15.0, 60, 40, resolution: 1e-8)
  var report = checked_search(Request { ..request, budget: 80 }, x => x.tan() - x)
  var calls = report.samples.size
  while not is_finished(report) {
    next = checked_search_from(request, report.samples, x => x.tan() - x)
    calls += next.new_calls
    expect calls <= 400
    report = report_of(next)
  }

  expect report.samples.size == calls
  expect_roots(report, [0.0, 4.49341, 7.72525, 10.90412, 14.06619], margin: 5e-6)
  expect report.suspects.map(suspect => suspect.kind) == List.filled(5, :blowup)
  for i, pole in [1.57080, 4.71239, 7.85398, 10.99557, 14.13717] {
    expect report.suspects[i].evidence.low.is_near(pole, 5e-6)
  }
}

test "a finer grid reuses the points that only differ by rounding" {
  known = checked_search(over(0.0, 0.7, 11, 100, resolution: 1e-8), _ => 1.0).samples
  fine = checked_search(over(0.0, 0.7, 31, 100, resolution: 1e-8), _ => 1.0).samples
  expect known.size == 11 and known.count(sample => not fine.has(sample)) == 3
  expect refusal(over(0.0, 0.7, 31, 19, resolution: 1e-8), known) == "budget_too_small"

  progress = checked_search_from(over(0.0, 0.7, 31, 20, resolution: 1e-8), known, _ => 1.0)
  expect progress.new_calls == 20 and report_of(progress).samples.size == 31
  expect kinds(report_of(progress)) == ""
}

fn notch(x: F64) -> F64 { min(1.0, 1000.0 * (x - 0.55).abs() - 1.0) }

test "a known sample leads the search to what the grid misses" {
  request = over(0.0, 1.0, 11, 200, resolution: 1e-8)
  expect kinds(checked_search(request, notch)) == ""

  report = report_of(checked_search_from(request, samples_at([(0.55, -1.0)]), notch))
  expect kinds(report) == "crossing crossing"
  expect_roots(report, [0.549, 0.551])
}

test "known samples that repeat count once, and those outside the range are ignored" {
  known = samples_at([(0.0, 1.0), (-0.0, 1.0), (7.0, 1.0), (7.0, 2.0)])
  progress = checked_search_from(over(-1.0, 1.0, 3, 100, resolution: 1e-8), known, _ => 1.0)
  expect progress.new_calls == 2
  expect report_of(progress).samples == samples_at([(-1.0, 1.0), (0.0, 1.0), (1.0, 1.0)])
}

test "a budget of zero just judges the samples under this request" {
  request = over(0.0, 1.0, 3, 0, resolution: 1e-8)
  known = samples_at([(0.0, -0.375), (0.5, 0.125), (1.0, 0.625)])
  report = report_of(checked_search_from(request, known, x => x - 0.375))
  expect kinds(report) == "unfinished_sign_change"
  expect report.unexamined[0].evidence.low == 0.0 and report.unexamined[0].evidence.high == 0.5

  loose =
    report_of(checked_search_from(Request { ..request, tolerance: 0.2 }, known, x => x - 0.375))
  expect kinds(loose) == "crossing unfinished_sign_change"
  expect_roots(loose, [0.5])
  expect refusal(request, copy known[..2]) == "budget_too_small"
}

test "known failures and infinities are findings" {
  known = samples_at([(0.25, F64.nan()), (0.75, F64.infinity())])
  report = report_of(checked_search_from(over(0.0, 1.0, 3, 200, resolution: 1e-8), known, _ => 1.0))
  expect kinds(report) == "blowup undefined"
}

test "a tighter tolerance goes on from a looser one" {
  request = over(1.0, 10.0, 10, 100, resolution: 1e-8)
  rough = checked_search(Request { ..request, tolerance: 1e-2, resolution: 1e-2 }, x => x.sin())
  progress = checked_search_from(request, rough.samples, x => x.sin())
  expect kinds(report_of(progress)) == "crossing crossing crossing"
  expect progress.new_calls < checked_search(request, x => x.sin()).samples.size - 10
}

fn island(x: F64) -> F64 {
  if 4.2 <= x <= 4.8 { x - 4.5 } else { F64.nan() }
}

test "a known sample leads the search to a root between two failures of the grid" {
  request = over(0.0, 10.0, 11, 500, resolution: 1e-8)
  missed = checked_search(request, island)
  expect kinds(missed) == "undefined" and missed.samples.size == 11
  expect_undefined(missed, [(0.0, 10.0)], margin: 0.0)

  found = report_of(checked_search_from(request, samples_at([(4.25, -0.25)]), island))
  expect kinds(found) == "crossing undefined undefined"
  expect_roots(found, [4.5], margin: 1e-8)
  expect_undefined(found, [(0.0, 4.2), (4.8, 10.0)], margin: 1e-8)
}

fn three_close_roots(x: F64) -> F64 { (x - 4.2) * (x - 4.5) * (x - 4.9) }

test "going on with a finer grid parts three roots that were found as one" {
  rough = checked_search(over(0.0, 10.0, 11, 500, resolution: 1e-8), three_close_roots)
  expect_crossings(rough, [4.9], margin: 1e-8)

  finer = over(0.0, 10.0, 41, 500, resolution: 1e-8)
  report = report_of(checked_search_from(finer, rough.samples, three_close_roots))
  expect_crossings(report, [4.2, 4.5, 4.9], margin: 1e-8)
}
