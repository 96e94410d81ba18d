// Searches a range for the inputs at which a costly formula reaches zero.

// A panic would end the C program that called the search.
must not panic
must terminate

import ./src/ledger { Ledger, call_formula }
import ./src/pursuit { pursue }
import ./src/report { Report }
import ./src/request { BadRequest, Request }
import ./src/survey { Survey }

// The most calls that a lead gets in the first round. That's enough for a smooth root, so a jump or
// a pole, which takes dozens, can't use up the budget ahead of one.
const first_turn = 12

// Searches the request's range. The formula returns NaN for an input at which it fails.
export fn search(request: Request, formula: fn(F64) -> F64) -> Report fails BadRequest {
  // No input is outside the range or is evaluated twice, and the calls never exceed the budget.
  claim before call_formula(x, _) { request.low <= x <= request.high }
  claim before call_formula(x, _) {
    every call_formula(earlier, _) returned _ { earlier != x }
  }

  claim before call_formula(_, _) { call_formula.calls.size < request.budget }

  if request.fault() is some(fault) { fail fault }

  var ledger = Ledger.new(request.low, request.high, request.budget)
  for index in 0..request.grid_points {
    invariant every call_formula(x, _) returned _ { ledger.has_tried(x) }

    // In a range that holds few doubles, some of the grid's points are the same.
    _ = ledger.evaluate(request.grid_point(index), formula)
  }

  // Each round follows all the leads that there are, and its samples may show new ones. The turns
  // get longer, since Brent's method starts afresh in each.
  sharp = request.sharpened()
  var turn = first_turn
  loop {
    invariant every call_formula(x, _) returned _ { ledger.has_tried(x) }
    invariant call_formula.calls.size == ledger.samples.size
    decreases ledger.budget - ledger.samples.size

    survey = Survey.new(sharp, ledger.samples)
    for lead in survey.leads() { pursue(lead, turn, sharp, edit ledger, formula) }
    if ledger.samples.size == survey.samples.size { return Report.of(survey) }
    if turn <= request.budget / 2 { turn *= 2 }
  }
}
