// A slow model of the rules in NOTES.md and README.md, which judges a search by a log of its calls.

import ../../src/report { Evidence, Report, Suspect }
import ../../src/request { Request }
import ../../src/sample { Sample }
import ./reports { are_same, is_finished }

// Returns the inputs that the grid still needs, once each.
pub fn unknown_grid_points(request: Request, known: [Sample]) -> List<F64> {
  var inputs = List<F64>()
  for index in 0..request.grid_points {
    if not is_known(request, index, known) { _ = inputs.push_unique(request.grid_point(index)) }
  }

  inputs
}

// A slow version of the rule in README.md.
pub fn is_known(request: Request, index: Int, known: [Sample]) -> Bool {
  x = request.grid_point(index)
  size = request.low.abs() + request.high.abs()
  slack = if request.spacing == :ratio {
    2e-15 * x
  } else if size.is_finite() {
    1e-15 * size
  } else {
    1e-15 * request.low.abs() + 1e-15 * request.high.abs()
  }

  known.any(sample => {
    is_close = request.low <= sample.x <= request.high and (sample.x - x).abs() <= slack
    sample.x == x or (0 < index < request.grid_points - 1 and is_close)
  })
}

// It keeps to the budget, and gives up on a lead only for lack of it.
pub fn check_calls(report: Report, request: Request, calls: Int) {
  expect calls <= request.budget
  if not is_finished(report) { expect calls == request.budget }
}

// `log` has all that the formula is known to have answered, in order of x.
pub fn check_report(report: Report, request: Request, log: [Sample]) {
  expect log.all(call => request.low <= call.x <= request.high)
  for i in 1..log.size { expect log[i - 1].x < log[i].x }
  expect are_same(report.samples, log)

  for root in report.roots {
    expect root.value.abs() <= request.tolerance
    expect root.evidence.samples.has(Sample { x: root.x, value: root.value })
    expect root.evidence.low <= root.x <= root.evidence.high
    check_evidence(root.evidence, log, margin: 0)
  }

  for suspect in report.suspects { check_evidence(suspect.evidence, log, margin_of(suspect)) }
  for stretch in report.unexamined { check_evidence(stretch.evidence, log, margin: 0) }
  check_order(report)
  check_bands(report, request, log)
  check_runs_are_whole(report, log)
  check_nothing_is_hushed_up(report, log)
}

// No call is made between two neighbors that have both failed. `calls` is in the order they were
// made.
pub fn check_no_call_is_among_failures(before: [Sample], calls: [Sample]) {
  var earlier = before.sorted_by(sample => sample.x)
  for call in calls {
    at = earlier.partition_point(other => other.x < call.x)
    if 0 < at < earlier.size {
      expect not (earlier[at - 1].value.is_nan() and earlier[at].value.is_nan())
    }

    earlier.insert(at, call)
  }
}

fn check_order(report: Report) {
  for i in 1..report.roots.size { expect report.roots[i - 1].x < report.roots[i].x }
  for i in 1..report.suspects.size {
    expect report.suspects[i - 1].evidence.low < report.suspects[i].evidence.low
  }

  expect report.unexamined.map(stretch => stretch.evidence.low).is_sorted()
}

// Each band of calls within tolerance has a root. If it neither reaches zero nor changes sign,
// that's one root, at its smallest value, whose evidence encloses all of it.
fn check_bands(report: Report, request: Request, log: [Sample]) {
  for band in log.split_where(call => not call.value.abs() <= request.tolerance) {
    first = band.first() else continue
    last = band[band.size - 1]
    roots = report.roots.filter(root => first.x <= root.x <= last.x)
    expect not roots.is_empty()

    start = log.find(first) else panic("a band is part of the log")
    around = log[max(start - 1, 0)..min(start + band.size + 1, log.size)]
    if around.all(call => not call.value <= 0.0) or around.all(call => not call.value >= 0.0) {
      expect roots.size == 1 and encloses([roots[0].evidence], first, last)
      expect band.all(call => roots[0].value.abs() <= call.value.abs())
    }
  }
}

// A run of failures or of infinities is one finding, and isn't reported in pieces.
fn check_runs_are_whole(report: Report, log: [Sample]) {
  expect report.unexamined.count(each => each.kind == :undefined)
    == count_runs(log, value => value.is_nan())

  overflows = report.suspects.filter(each => {
    each.evidence.samples.any(call => {
      is_infinite(call.value) and encloses([each.evidence], call, call)
    })
  })

  expect overflows.size == count_runs(log, is_infinite)
}

fn count_runs(log: [Sample], belongs: fn(F64) -> Bool) -> Int {
  log.split_where(call => not belongs(call.value)).count(run => not run.is_empty())
}

fn is_infinite(value: F64) -> Bool { value.abs() == F64.infinity() }

fn check_nothing_is_hushed_up(report: Report, log: [Sample]) {
  roots = report.roots.map(root => root.evidence)
  findings = roots
    + report.suspects.map(each => each.evidence)
    + report.unexamined.map(each => each.evidence)
  undefined = report.unexamined.filter(each => each.kind == :undefined).map(each => each.evidence)
  blowups = report.suspects.filter(each => each.kind == :blowup).map(each => each.evidence)

  for i, call in log {
    if call.value == 0.0 { expect encloses(roots, call, call) }
    if call.value.is_nan() { expect encloses(undefined, call, call) }
    if is_infinite(call.value) { expect encloses(blowups, call, call) }
    if i > 0 and log[i - 1].value.sign() * call.value.sign() < 0.0 {
      expect encloses(findings, log[i - 1], call)
    }
  }
}

fn encloses(findings: [Evidence], left: Sample, right: Sample) -> Bool {
  findings.any(evidence => evidence.low <= left.x and right.x <= evidence.high)
}

// A suspect shows three samples on each side, or more if it's a blowup that climbs by stairs.
fn margin_of(suspect: Suspect) -> Int {
  shown = suspect.evidence.samples
  var has_stair = false
  for i in 1..shown.size {
    if (shown[i].value / shown[i - 1].value).is_near(1.0, 2e-4) { has_stair = true }
  }

  if suspect.kind != :blowup or not has_stair { return 3 }

  before = shown.count(sample => sample.x < suspect.evidence.low)
  after = shown.count(sample => sample.x > suspect.evidence.high)
  max(3, max(before, after))
}

// Evidence has the calls from `low` to `high`, and `margin` more on each side if there are any.
fn check_evidence(evidence: Evidence, log: [Sample], margin: Int) {
  first = log.find_where(call => call.x == evidence.low) else panic("low wasn't tried")
  last = log.find_where(call => call.x == evidence.high) else panic("high wasn't tried")
  expect first <= last
  expect are_same(evidence.samples, log[max(first - margin, 0)..min(last + margin + 1, log.size)])
}
