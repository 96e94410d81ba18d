// Reads reports, and expects them to have just the findings that a test names.

import ../../src/report { Progress, Report, SuspectKind }
import ../../src/sample { Sample }

pub fn report_of(progress: Progress) -> Report {
  :report(report) = progress.outcome else panic("the grid is incomplete")
  report
}

pub fn is_finished(report: Report) -> Bool {
  report.unexamined.all(stretch => stretch.kind == :undefined)
}

// Names the kinds of the roots, the suspects and the stretches, in that order.
pub fn kinds(report: Report) -> Text {
  names = report.roots.map(each => copy each.kind.name)
    + report.suspects.map(each => copy each.kind.name)
    + report.unexamined.map(each => copy each.kind.name)
  names.join(" ")
}

// Expects the report to have just these roots.
pub fn expect_roots(report: Report, expected: [F64], margin: F64 = 1e-9) {
  expect report.roots.size == expected.size
  for i, root in report.roots { expect root.x.is_near(expected[i], margin) }
}

// Expects the report to have these crossings, and no other finding.
pub fn expect_crossings(report: Report, expected: [F64], margin: F64) {
  expect kinds(report) == expected.map(_ => "crossing").join(" ")
  expect_roots(report, expected, margin)
}

// Expects the report to have just these suspects, each enclosed to within `width`.
pub fn expect_suspects(report: Report, expected: [(SuspectKind, F64)], width: F64 = 2e-9) {
  expect report.suspects.map(suspect => suspect.kind) == expected.map(each => each.0)
  for i, suspect in report.suspects {
    expect suspect.evidence.low <= expected[i].1 <= suspect.evidence.high
    expect suspect.evidence.high - suspect.evidence.low <= width
  }
}

// Expects the report to have just these stretches, each enclosed to within `margin`.
pub fn expect_undefined(report: Report, expected: [(F64, F64)], margin: F64 = 1e-9) {
  expect report.unexamined.size == expected.size
  for i, stretch in report.unexamined {
    (low, high) = expected[i]
    expect stretch.kind == :undefined
    expect low - margin <= stretch.evidence.low <= low
      and high <= stretch.evidence.high <= high + margin
  }
}

// Unlike ==, these take a NaN to be the same as itself.
pub fn is_same_report(a: Report, b: Report) -> Bool {
  are_same(a.samples, b.samples) and "{a}" == "{b}"
}

pub fn are_same(a: [Sample], b: [Sample]) -> Bool {
  a.map(each => (each.x, each.value.bits())) == b.map(each => (each.x, each.value.bits()))
}

// Expects the report to have one touch from `low` to `high`, and no other finding.
pub fn expect_touch(report: Report, low: F64, high: F64) {
  expect kinds(report) == "touch"
  expect low <= report.roots[0].x <= high
}
