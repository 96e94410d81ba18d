// Searches a range for the inputs at which a costly formula reaches zero.

// A panic would end the C program that called the search.
must not panic
must terminate

import ./src/findings { report_on }
import ./src/known { Known }
import ./src/ledger { Ledger }
import ./src/pursuit { pursue }
import ./src/report { Outcome, Progress, Report }
import ./src/request { BadRequest, Request }
import ./src/sample { Sample, is_among }
import ./src/survey { Survey, stays_open }

// The most calls that a lead gets in the first round. That's enough for a smooth root, so a jump or
// a pole, which takes dozens, can't use up the budget ahead of one.
const first_turn = 12

// Searches the request's range. The formula returns NaN for an input at which it fails.
export fn search(request: Request, formula: fn(F64) -> F64) -> Report fails BadRequest {
  // No input is outside the range or is evaluated twice, and the calls never exceed the budget.
  claim before call_formula(x, _) { request.low <= x <= request.high }
  claim before call_formula(x, _) {
    every call_formula(earlier, _) returned _ { earlier != x }
  }

  claim before call_formula(_, _) { call_formula.calls.size < request.budget }

  // The whole grid is sampled, with both ends of the range.
  claim if succeeds { call_formula called }
  claim if succeeds { has_grid(result.samples, request, request.grid_points) }

  // A root is within tolerance of zero, and every sample in the report is a call of the formula.
  claim if succeeds {
    every root in result.roots { root.value.abs() <= request.tolerance }
  }

  claim if succeeds { result.invents_nothing() and are_the_calls(result.samples) }

  // Nothing that the calls showed is left out of the findings, even if the budget ran out.
  claim if succeeds { result.hides_nothing(request.tolerance) }

  // Each finding has grounds for its kind, and is no wider than they are.
  claim if succeeds { result.has_grounds(request) }

  // Each sign change and edge is narrowed to the resolution, or is reported as unfinished.
  claim if succeeds { result.is_narrowed(request.resolution) }

  // Nothing is left unfinished unless the whole budget was spent.
  claim if succeeds and result.samples.size < request.budget { result.is_finished() }

  // Each list is in order of x.
  claim if succeeds { result.is_sorted() }

  // Only a request that makes no sense is refused, and that costs no call.
  claim succeeds == makes_sense(request)
  claim if fails { call_formula never called }

  :report(report) =
    search_from(request, [], formula).outcome else panic("nothing stops this search")
  report
}

// Searches as `search` does, but starts from samples that are known already, in any order. They're
// trusted, so they have to come from the same formula. They're only read.
export fn search_from(request: Request, known: List<Sample>, formula: fn(F64) -> F64) -> Progress
    fails BadRequest {
  search_from_while(request, known, formula, () => true)
}

// Searches as `search_from` does, but asks `go_on` just before each call, and stops for good once
// that returns false.
export fn search_from_while(
  request: Request,
  known: List<Sample>,
  formula: fn(F64) -> F64,
  go_on: fn() -> Bool,
) -> Progress fails BadRequest {
  if request.fault() is some(fault) { fail fault }

  start = Known.new(request, known)
  if not start.leaves_affordable_grid() { fail :budget_too_small }

  var ledger = Ledger.new(request.low, request.high, request.budget, start.samples)
  for index in 0..request.grid_points {
    invariant is_up_to_date(ledger)
    invariant ledger.samples.size <= index and has_grid(ledger.samples, request, index)

    if start.has_grid_point(index) { continue }

    // In a range that holds few doubles, some of the grid's points are the same.
    _ = ledger.evaluate(request.grid_point(index), x => ask_and_call(x, formula, go_on))
    if ledger.is_stopped {
      return progress(ledger, :grid_incomplete(ledger.samples.sorted_by(sample => sample.x)))
    }
  }

  // Each round follows all the leads that there are, and its samples may show new ones. The turns
  // get longer, since Brent's method starts afresh in each.
  sharp = request.sharpened()
  var turn = first_turn
  loop {
    invariant is_up_to_date(ledger) and has_grid(ledger.samples, request, request.grid_points)
    invariant turn > 0
    decreases ledger.budget - ledger.new_calls

    survey = Survey.new(sharp, ledger.samples)
    leads = survey.leads()
    prove every lead in leads { lead.is_open_in(ledger.samples) } by {
      stays_open(lead, survey.samples, ledger.samples)
    }

    // The first lead gets a call if the budget allows, so a round only makes none if it's the last.
    spec surveyed = ledger
    for done, lead in leads {
      invariant if done == 0 { identical(ledger, surveyed) }
      invariant ledger.samples.size >= survey.samples.size
      invariant if done > 0 and not surveyed.is_spent() {
        ledger.samples.size > survey.samples.size
      }

      pursue(lead, turn, sharp, edit ledger, x => ask_and_call(x, formula, go_on))
    }

    if ledger.samples.size == survey.samples.size {
      return progress(ledger, :report(report_on(survey)))
    }

    if turn <= request.budget / 2 { turn *= 2 }
  }
}

fn progress(ledger: Ledger, take outcome: Outcome) -> Progress {
  Progress { new_calls: ledger.new_calls, is_stopped: ledger.is_stopped, outcome }
}

fn ask_and_call(x: F64, formula: fn(F64) -> F64, go_on: fn() -> Bool) -> F64? {
  if ask(go_on) { call_formula(x, formula) } else { none }
}

// A claim can't name a callback's calls, so claims name those of these two functions instead. The
// callbacks are only passed on inside `ask_and_call`, so no other code has a way to call them that
// the claims wouldn't count.
fn call_formula(x: F64, formula: fn(F64) -> F64) -> F64 { formula(x) }
fn ask(go_on: fn() -> Bool) -> Bool { go_on() }

spec fn makes_sense(request: Request) -> Bool {
  -F64.infinity() < request.low <= request.high < F64.infinity()
    and 0.0 <= request.tolerance < F64.infinity()
    and 0.0 <= request.resolution < F64.infinity()
    and 2 <= request.grid_points <= request.budget
}

// The first points of the grid are among the samples.
spec fn has_grid(samples: [Sample], request: Request, points: Int) -> Bool {
  every index in 0..points {
    any sample in samples { request.is_grid_point(index, sample.x) }
  }
}

// The samples are the calls so far, with none added, left out or repeated.
spec fn are_the_calls(samples: [Sample]) -> Bool {
  samples.size == call_formula.calls.size
    and (every call_formula(x, _) returned value { is_among(Sample { x, value }, samples) })
    and every sample in samples {
      any call_formula(x, _) returned value {
        identical(sample.x, x) and identical(sample.value, value)
      }
    }
}

spec fn is_up_to_date(ledger: Ledger) -> Bool {
  are_the_calls(ledger.samples) and every call_formula(x, _) returned _ { ledger.has_tried(x) }
}
