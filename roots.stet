// Searches a range for the inputs at which a costly formula reaches zero.

// A panic would end the C program that called the search.
must not panic
must terminate

import ./src/calls { ask, ask_and_call, call_formula, has_recorded_calls, may_ask, may_call }
import ./src/findings { report_on }
import ./src/known {
  Known, are_consistent, covers_same_points, is_known, keeps_all, still_keeps_all, unknown_points,
}
import ./src/ledger { Ledger }
import ./src/report { Outcome, Progress, Report }
import ./src/request { BadRequest, Request }
import ./src/rounds { run_rounds }
import ./src/sample { Sample, has_input, is_among, is_in_order }

// Searches the request's range. The formula returns NaN for an input at which it fails.
export fn search(request: Request, formula: fn(F64) -> F64) -> Report fails BadRequest {
  // No input is outside the range or is evaluated twice, and the calls never exceed the budget.
  claim before call_formula(x, _) { request.low <= x <= request.high }
  claim before call_formula(x, _) {
    every call_formula(earlier, _) returned _ { earlier != x }
  }

  claim before call_formula(_, _) { call_formula.calls.size < request.budget }

  // The whole grid is sampled, with both ends of the range.
  claim if succeeds { call_formula called }
  claim if succeeds { has_grid(result.samples, request, request.grid_points) }

  // A root is within tolerance of zero, and every sample in the report is a call of the formula.
  claim if succeeds {
    every root in result.roots { root.value.abs() <= request.tolerance }
  }

  claim if succeeds { result.invents_nothing() and are_the_calls(result.samples) }

  // Nothing that the calls showed is left out of the findings, even if the budget ran out.
  claim if succeeds { result.hides_nothing(request.tolerance) }

  // Each finding has grounds for its kind, and is no wider than they are.
  claim if succeeds { result.has_grounds(request) }

  // Each sign change and edge is narrowed to the resolution, or is reported as unfinished.
  claim if succeeds { result.is_narrowed(request.resolution) }

  // Nothing is left unfinished unless the whole budget was spent.
  claim if succeeds and result.samples.size < request.budget { result.is_finished() }

  // Each list is in order of x.
  claim if succeeds { result.is_sorted() }

  // Only a request that makes no sense is refused, and that costs no call.
  claim succeeds == (makes_sense(request) and request.grid_points <= request.budget)
  claim if fails { call_formula never called }

  searched = search_from(request, [], formula)
  :report(report) = searched.outcome else panic("nothing stops this search")
  prove report.samples.size == searched.new_calls and not searched.is_stopped
  report
}

// Searches as `search` does, but starts from samples that are known already, in any order. They're
// trusted, so they have to come from the same formula. They're only read.
export fn search_from(request: Request, known: List<Sample>, formula: fn(F64) -> F64) -> Progress
    fails BadRequest {
  claim if succeeds {
    ask never returned false and not result.is_stopped and result.outcome is :report(_)
  }

  search_from_while(request, known, formula, () => true)
}

// Searches as `search_from` does, but asks `go_on` just before each call, and stops for good once
// that returns false.
export fn search_from_while(
  request: Request,
  known: List<Sample>,
  formula: fn(F64) -> F64,
  go_on: fn() -> Bool,
) -> Progress fails BadRequest {
  // No input is outside the range, known or evaluated twice, and the calls never exceed the budget.
  claim before call_formula(x, _) { request.low <= x <= request.high and not has_input(known, x) }
  claim before call_formula(x, _) {
    every call_formula(earlier, _) returned _ { earlier != x }
  }

  claim before call_formula(_, _) { call_formula.calls.size < request.budget }
  claim if succeeds { result.new_calls == call_formula.calls.size }

  // Askings and calls take turns, and nothing follows a stop.
  claim before ask(_) {
    ask.calls.size == call_formula.calls.size and ask never returned false
  }

  claim before call_formula(_, _) {
    ask.calls.size == call_formula.calls.size + 1 and ask never returned false
  }

  claim if succeeds { result.is_stopped == (ask returned false) }
  claim if succeeds { ask.calls.size == result.new_calls + Int(result.is_stopped) }
  claim if succeeds { ask.calls.size <= request.budget }

  // This is only about a `go_on` that has no state, such as the one that `search_from` passes.
  claim if succeeds and go_on() { not result.is_stopped }

  // However it ends, no sample in the range is lost or made up.
  claim if succeeds { keeps_all(result.samples(), known, request) }
  claim if succeeds {
    are_the_answers(result.samples(), known)
      and is_in_order(result.samples())
      and every sample in result.samples() { request.low <= sample.x <= request.high }
  }

  // There's a report just if the grid is complete, and only a stop leaves it incomplete.
  claim if succeeds {
    (result.outcome is :report(_))
      == covers_grid(result.samples(), request, known, request.grid_points)
  }

  claim if succeeds { result.is_stopped or result.outcome is :report(_) }

  // The report keeps the promises of `search`, over the known samples and the new ones together.
  claim if succeeds and result.outcome is :report(report) {
    every root in report.roots { root.value.abs() <= request.tolerance }
  }

  claim if succeeds and result.outcome is :report(report) { report.invents_nothing() }
  claim if succeeds and result.outcome is :report(report) {
    report.hides_nothing(request.tolerance)
  }

  claim if succeeds and result.outcome is :report(report) { report.has_grounds(request) }
  claim if succeeds and result.outcome is :report(report) { report.is_narrowed(request.resolution) }
  claim if succeeds and result.outcome is :report(report) { report.is_sorted() }
  claim if succeeds and result.outcome is :report(report) {
    report.is_finished() or result.is_stopped or result.new_calls == request.budget
  }

  // Only a request that makes no sense is refused, and that costs no call and no asking.
  claim succeeds
    == (makes_sense(request)
      and are_consistent(known, request)
      and unknown_points(request, 0, known) <= request.budget)
  claim if fails { call_formula never called and ask never called }

  start = accept(request, known)
  var ledger = Ledger.new(request.low, request.high, request.budget, start.samples)
  sample_grid(start, edit ledger, formula, go_on)
  if ledger.is_stopped {
    samples = ledger.samples.sorted_by(sample => sample.x)
    prove not covers_grid(samples, request, known, request.grid_points)
    prove every sample in samples { request.low <= sample.x <= request.high }
    proof still_keeps_all(start, samples, known)
    return progress(ledger, :grid_incomplete(samples))
  }

  survey = run_rounds(request, edit ledger, formula, go_on)
  report = report_on(survey)
  prove report.is_finished() or ledger.is_stopped or ledger.new_calls == request.budget
  prove every sample in ledger.samples { is_among(sample, report.samples) }
  prove covers_grid(report.samples, request, known, request.grid_points)
  prove every sample in report.samples { request.low <= sample.x <= request.high }
  proof still_keeps_all(start, report.samples, known)
  progress(ledger, :report(report))
}

// Returns the known samples to start from, or fails with the reason to refuse the request.
fn accept(request: Request, known: [Sample]) -> Known fails BadRequest {
  claim succeeds
    == (makes_sense(request)
      and are_consistent(known, request)
      and unknown_points(request, 0, known) <= request.budget)
  claim if succeeds {
    identical(result.request, request)
      and request.fault() is none
      and result.samples.size <= known.size
      and keeps_all(result.samples, known, request)
      and (every sample in result.samples { is_among(sample, known) })
      and unknown_points(request, 0, result.samples) == unknown_points(request, 0, known)
      and every index in 0..request.grid_points {
        is_known(request, index, result.samples) == is_known(request, index, known)
      }
  }

  if request.fault() is some(fault) { fail fault }

  start = Known.new(request, known)
  proof covers_same_points(start, known, 0)
  if not start.leaves_affordable_grid() { fail :budget_too_small }
  start
}

// Calls the formula at each grid point that isn't known, unless the caller stops it.
fn sample_grid(start: Known, edit ledger: Ledger, formula: fn(F64) -> F64, go_on: fn() -> Bool) {
  spec request = start.request
  proved require request.fault() is none and not ledger.is_stopped
  proved require ledger.low == request.low and ledger.high == request.high
  proved require ledger.new_calls + unknown_points(request, 0, start.samples) <= ledger.budget

  // Only a stop leaves the grid incomplete.
  claim ledger.is_stopped
    != covers_grid(ledger.samples, request, start.samples, request.grid_points)

  claim before ask(_) { may_ask(old ledger) }
  claim before call_formula(x, _) { may_call(x, old ledger) }
  claim has_recorded_calls(old ledger, ledger)
  claim if go_on() { ledger.is_stopped == (old ledger).is_stopped }

  for index in 0..start.request.grid_points {
    invariant has_recorded_calls(old ledger, ledger)
    invariant not ledger.is_stopped
    invariant covers_grid(ledger.samples, request, start.samples, index)
    invariant ledger.new_calls + unknown_points(request, index, start.samples) <= ledger.budget

    if start.has_grid_point(index) { continue }

    // In a range that holds few doubles, some of the grid's points are the same.
    _ = ledger.evaluate(start.request.grid_point(index), x => ask_and_call(x, formula, go_on))
    if ledger.is_stopped {
      prove not is_known(request, index, start.samples)
      prove not has_input(ledger.samples, request.grid_point(index))
      return
    }
  }
}

fn progress(ledger: Ledger, take outcome: Outcome) -> Progress {
  Progress { new_calls: ledger.new_calls, is_stopped: ledger.is_stopped, outcome }
}

spec fn makes_sense(request: Request) -> Bool {
  -F64.infinity() < request.low <= request.high < F64.infinity()
    and 0.0 <= request.tolerance < F64.infinity()
    and 0.0 <= request.resolution < F64.infinity()
    and 2 <= request.grid_points
    and (request.spacing is :even or 0.0 < request.low)
}

// The first points of the grid are known, or are among the samples.
spec fn covers_grid(samples: [Sample], request: Request, known: [Sample], points: Int) -> Bool {
  every index in 0..points {
    is_known(request, index, known) or has_input(samples, request.grid_point(index))
  }
}

// The first points of the grid are among the samples.
spec fn has_grid(samples: [Sample], request: Request, points: Int) -> Bool {
  every index in 0..points {
    any sample in samples { request.is_grid_point(index, sample.x) }
  }
}

// The samples are the calls so far, with none added, left out or repeated.
spec fn are_the_calls(samples: [Sample]) -> Bool {
  samples.size == call_formula.calls.size
    and (every call_formula(x, _) returned value { is_among(Sample { x, value }, samples) })
    and every sample in samples {
      any call_formula(x, _) returned value {
        identical(sample.x, x) and identical(sample.value, value)
      }
    }
}

// The samples have each call so far, and any others are known ones.
spec fn are_the_answers(samples: [Sample], known: [Sample]) -> Bool {
  call_formula.calls.size <= samples.size <= call_formula.calls.size + known.size
    and (every call_formula(x, _) returned value { is_among(Sample { x, value }, samples) })
    and every sample in samples {
      is_among(sample, known) or any call_formula(x, _) returned value {
        identical(sample.x, x) and identical(sample.value, value)
      }
    }
}
