// What the tests of whole searches share.

import random
import ../roots { search, search_from, search_from_while }
import ../src/report { Evidence, Progress, Report, Suspect, SuspectKind }
import ../src/request { Request }
import ../src/sample { Sample }

// A request that suits most tests.
pub fn over(low: F64, high: F64, grid_points: Int = 11) -> Request {
  Request { low, high, tolerance: 1e-9, resolution: 1e-9, grid_points, budget: 2000 }
}

// The same with a budget, and a coarser resolution.
pub fn request_for(low: F64, high: F64, grid_points: Int, budget: Int) -> Request {
  Request { ..over(low, high, grid_points), resolution: 1e-8, budget }
}

// A request whose grid points are the whole numbers from 0 to 10.
pub fn ten_steps(resolution: F64) -> Request {
  Request { ..over(0.0, 10.0), resolution, budget: 500 }
}

// A request for a grid that's spaced by ratio.
pub fn by_ratio(low: F64, high: F64, grid_points: Int, budget: Int = 500) -> Request {
  Request { low, high, tolerance: 1e-9, resolution: 1e-15, grid_points, budget, spacing: :ratio }
}

// Draws a number whose logarithm is evenly spread.
pub fn between(edit rng: random.Rng, low: F64, high: F64) -> F64 {
  low * (high / low).pow(rng.float())
}

pub fn either_sign(edit rng: random.Rng) -> F64 {
  if rng.below(2) == 0 { -1.0 } else { 1.0 }
}

// Draws a resolution from zero to one that's coarser than the grid.
pub fn any_resolution(edit rng: random.Rng) -> F64 {
  if rng.below(8) == 0 { 0.0 } else { between(edit rng, 1e-16, 1.0) }
}

// Returns a number from -1 to 1 that depends on every bit of x.
pub fn noise(x: F64) -> F64 {
  var rng = random.new(x.bits())
  2.0 * rng.float() - 1.0
}

// Searches, and checks the rules in NOTES.md against its own log of the formula's calls.
pub fn checked_search(request: Request, formula: fn(F64) -> F64) -> Report {
  var log = List<Sample>()
  report = search(request, x => logged_call(x, formula, edit log))
  check_no_call_is_among_failures([], log)
  check_calls(report, request, log.size)
  check_report(report, request, log.sorted_by(call => call.x))
  report
}

// Does the same for a search that starts from known samples, and is told to stop once it has made
// `stop_after` calls.
pub fn checked_search_from(
  request: Request,
  known: List<Sample>,
  formula: fn(F64) -> F64,
  stop_after: Int? = none,
) -> Progress {
  var log = List<Sample>()
  progress = logged_search_from(request, known, formula, stop_after, edit log)
  expect progress.new_calls == log.size

  var kept = List<Sample>()
  for sample in known {
    is_repeat = kept.any(other => other.x == sample.x)
    if request.low <= sample.x <= request.high and not is_repeat { kept.push(sample) }
  }

  all = (kept + log).sorted_by(sample => sample.x)
  grid = unknown_grid_points(request, known)
  expect log.first_items(grid.size).map(call => call.x) == grid.first_items(log.size)
  match progress.outcome {
    :grid_incomplete(samples) => {
      expect progress.is_stopped and log.size < grid.size
      expect are_same(samples, all)
    }
    :report(report) => {
      // The grid comes first, and it's sampled even among known failures.
      expect log.size >= grid.size
      check_no_call_is_among_failures(kept + log[..grid.size], log[grid.size..])
      if progress.is_stopped {
        expect log.size < request.budget
      } else {
        check_calls(report, request, log.size)
      }

      check_report(report, request, all)
    }
  }

  progress
}

// Logs the calls, and checks that there's one asking before each, and one more for a stop.
fn logged_search_from(
  request: Request,
  known: List<Sample>,
  formula: fn(F64) -> F64,
  stop_after: Int?,
  edit log: List<Sample>,
) -> Progress {
  limit = stop_after else {
    unstopped = search_from(request, known, x => logged_call(x, formula, edit log))
    expect not unstopped.is_stopped
    return unstopped
  }

  var tally = Tally {}
  progress = with Turns = edit tally {
    search_from_while(
      request,
      known,
      x => {
        Turns.call()
        logged_call(x, formula, edit log)
      },
      () => Turns.ask() <= limit,
    )
  }

  expect progress.is_stopped == (tally.askings > limit)
  expect tally.askings == log.size + Int(progress.is_stopped) and log.size <= limit
  progress
}

// Two closures can't change one variable, so they count through a port.
port Turns {
  ask() -> Int
  call()
}

type Tally { askings: Int = 0, calls: Int = 0 }

Tally is Turns {
  fn ask(edit self) -> Int {
    expect @askings == @calls
    @askings += 1
    @askings
  }

  fn call(edit self) {
    @calls += 1
    expect @askings == @calls
  }
}

fn logged_call(x: F64, formula: fn(F64) -> F64, edit log: List<Sample>) -> F64 {
  value = formula(x)
  log.push(Sample { x, value })
  value
}

// Returns the reason for a refusal, which mustn't cost a call.
pub fn refusal(request: Request, known: List<Sample>) -> Text {
  _ = search_from(request, known, _ => panic("the formula was called")) catch reason {
    return reason.name
  }

  "none"
}

pub fn report_of(progress: Progress) -> Report {
  :report(report) = progress.outcome else panic("the grid is incomplete")
  report
}

// Returns the inputs that the grid still needs, once each.
fn unknown_grid_points(request: Request, known: [Sample]) -> List<F64> {
  var inputs = List<F64>()
  for index in 0..request.grid_points {
    if not is_known(request, index, known) { _ = inputs.push_unique(request.grid_point(index)) }
  }

  inputs
}

// A slow version of the rule in README.md.
pub fn is_known(request: Request, index: Int, known: [Sample]) -> Bool {
  x = request.grid_point(index)
  size = request.low.abs() + request.high.abs()
  slack = if request.spacing == :ratio {
    2e-15 * x
  } else if size.is_finite() {
    1e-15 * size
  } else {
    1e-15 * request.low.abs() + 1e-15 * request.high.abs()
  }

  known.any(sample => {
    is_close = request.low <= sample.x <= request.high and (sample.x - x).abs() <= slack
    sample.x == x or (0 < index < request.grid_points - 1 and is_close)
  })
}

// It keeps to the budget, and gives up on a lead only for lack of it.
fn check_calls(report: Report, request: Request, calls: Int) {
  expect calls <= request.budget
  if not is_finished(report) { expect calls == request.budget }
}

pub fn is_finished(report: Report) -> Bool {
  report.unexamined.all(stretch => stretch.kind == :undefined)
}

// `log` has all that the formula is known to have answered, in order of x.
fn check_report(report: Report, request: Request, log: [Sample]) {
  expect log.all(call => request.low <= call.x <= request.high)
  for i in 1..log.size { expect log[i - 1].x < log[i].x }
  expect are_same(report.samples, log)

  for root in report.roots {
    expect root.value.abs() <= request.tolerance
    expect root.evidence.samples.has(Sample { x: root.x, value: root.value })
    expect root.evidence.low <= root.x <= root.evidence.high
    check_evidence(root.evidence, log, margin: 0)
  }

  for suspect in report.suspects { check_evidence(suspect.evidence, log, margin_of(suspect)) }
  for stretch in report.unexamined { check_evidence(stretch.evidence, log, margin: 0) }
  check_order(report)
  check_bands(report, request, log)
  check_runs_are_whole(report, log)
  check_nothing_is_hushed_up(report, log)
}

// No call is made between two neighbors that have both failed. `calls` is in the order they were
// made.
fn check_no_call_is_among_failures(before: [Sample], calls: [Sample]) {
  var earlier = before.sorted_by(sample => sample.x)
  for call in calls {
    at = earlier.partition_point(other => other.x < call.x)
    if 0 < at < earlier.size {
      expect not (earlier[at - 1].value.is_nan() and earlier[at].value.is_nan())
    }

    earlier.insert(at, call)
  }
}

fn check_order(report: Report) {
  for i in 1..report.roots.size { expect report.roots[i - 1].x < report.roots[i].x }
  for i in 1..report.suspects.size {
    expect report.suspects[i - 1].evidence.low < report.suspects[i].evidence.low
  }

  expect report.unexamined.map(stretch => stretch.evidence.low).is_sorted()
}

// Each band of calls within tolerance has a root. If it neither reaches zero nor changes sign,
// that's one root, at its smallest value, whose evidence encloses all of it.
fn check_bands(report: Report, request: Request, log: [Sample]) {
  for band in log.split_where(call => not call.value.abs() <= request.tolerance) {
    first = band.first() else continue
    last = band[band.size - 1]
    roots = report.roots.filter(root => first.x <= root.x <= last.x)
    expect not roots.is_empty()

    start = log.find(first) else panic("a band is part of the log")
    around = log[max(start - 1, 0)..min(start + band.size + 1, log.size)]
    if around.all(call => not call.value <= 0.0) or around.all(call => not call.value >= 0.0) {
      expect roots.size == 1 and encloses([roots[0].evidence], first, last)
      expect band.all(call => roots[0].value.abs() <= call.value.abs())
    }
  }
}

// A run of failures or of infinities is one finding, and isn't reported in pieces.
fn check_runs_are_whole(report: Report, log: [Sample]) {
  expect report.unexamined.count(each => each.kind == :undefined)
    == count_runs(log, value => value.is_nan())

  overflows = report.suspects.filter(each => {
    each.evidence.samples.any(call => {
      is_infinite(call.value) and encloses([each.evidence], call, call)
    })
  })

  expect overflows.size == count_runs(log, is_infinite)
}

fn count_runs(log: [Sample], belongs: fn(F64) -> Bool) -> Int {
  log.split_where(call => not belongs(call.value)).count(run => not run.is_empty())
}

fn is_infinite(value: F64) -> Bool { value.abs() == F64.infinity() }

fn check_nothing_is_hushed_up(report: Report, log: [Sample]) {
  roots = report.roots.map(root => root.evidence)
  findings = roots
    + report.suspects.map(each => each.evidence)
    + report.unexamined.map(each => each.evidence)
  undefined = report.unexamined.filter(each => each.kind == :undefined).map(each => each.evidence)
  blowups = report.suspects.filter(each => each.kind == :blowup).map(each => each.evidence)

  for i, call in log {
    if call.value == 0.0 { expect encloses(roots, call, call) }
    if call.value.is_nan() { expect encloses(undefined, call, call) }
    if is_infinite(call.value) { expect encloses(blowups, call, call) }
    if i > 0 and log[i - 1].value.sign() * call.value.sign() < 0.0 {
      expect encloses(findings, log[i - 1], call)
    }
  }
}

fn encloses(findings: [Evidence], left: Sample, right: Sample) -> Bool {
  findings.any(evidence => evidence.low <= left.x and right.x <= evidence.high)
}

// A suspect shows three samples on each side, or more if it's a blowup that climbs by stairs.
fn margin_of(suspect: Suspect) -> Int {
  shown = suspect.evidence.samples
  var has_stair = false
  for i in 1..shown.size {
    if (shown[i].value / shown[i - 1].value).is_near(1.0, 2e-4) { has_stair = true }
  }

  if suspect.kind != :blowup or not has_stair { return 3 }

  before = shown.count(sample => sample.x < suspect.evidence.low)
  after = shown.count(sample => sample.x > suspect.evidence.high)
  max(3, max(before, after))
}

// Evidence has the calls from `low` to `high`, and `margin` more on each side if there are any.
fn check_evidence(evidence: Evidence, log: [Sample], margin: Int) {
  first = log.find_where(call => call.x == evidence.low) else panic("low wasn't tried")
  last = log.find_where(call => call.x == evidence.high) else panic("high wasn't tried")
  expect first <= last
  expect are_same(evidence.samples, log[max(first - margin, 0)..min(last + margin + 1, log.size)])
}

// Names the kinds of the roots, the suspects and the stretches, in that order.
pub fn kinds(report: Report) -> Text {
  names = report.roots.map(each => copy each.kind.name)
    + report.suspects.map(each => copy each.kind.name)
    + report.unexamined.map(each => copy each.kind.name)
  names.join(" ")
}

// Expects the report to have just these roots.
pub fn expect_roots(report: Report, expected: [F64], margin: F64 = 1e-9) {
  expect report.roots.size == expected.size
  for i, root in report.roots { expect root.x.is_near(expected[i], margin) }
}

// Expects the report to have these crossings, and no other finding.
pub fn expect_crossings(report: Report, expected: [F64], margin: F64) {
  expect kinds(report) == expected.map(_ => "crossing").join(" ")
  expect_roots(report, expected, margin)
}

// Expects the report to have just these suspects, each enclosed to within `width`.
pub fn expect_suspects(report: Report, expected: [(SuspectKind, F64)], width: F64 = 2e-9) {
  expect report.suspects.map(suspect => suspect.kind) == expected.map(each => each.0)
  for i, suspect in report.suspects {
    expect suspect.evidence.low <= expected[i].1 <= suspect.evidence.high
    expect suspect.evidence.high - suspect.evidence.low <= width
  }
}

// Expects the report to have just these stretches, each enclosed to within `margin`.
pub fn expect_undefined(report: Report, expected: [(F64, F64)], margin: F64 = 1e-9) {
  expect report.unexamined.size == expected.size
  for i, stretch in report.unexamined {
    (low, high) = expected[i]
    expect stretch.kind == :undefined
    expect low - margin <= stretch.evidence.low <= low
      and high <= stretch.evidence.high <= high + margin
  }
}

// Unlike ==, these take a NaN to be the same as itself.
pub fn is_same_report(a: Report, b: Report) -> Bool {
  are_same(a.samples, b.samples) and "{a}" == "{b}"
}

pub fn are_same(a: [Sample], b: [Sample]) -> Bool {
  a.map(each => (each.x, each.value.bits())) == b.map(each => (each.x, each.value.bits()))
}
