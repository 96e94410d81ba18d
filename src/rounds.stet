// Follows the leads that the samples show, in rounds. A round gives each of its leads one turn of
// calls, and those calls may show the leads for the next.

import ./calls { ask, call_formula, has_recorded_calls, may_ask, may_call }
import ./ledger { Ledger }
import ./pursuit { pursue }
import ./recent { Recent }
import ./request { Request }
import ./survey { Lead, Survey, stays_open }

// The most calls that a lead gets in the first round. That's enough for a smooth root, so a jump or
// a pole, which takes dozens, can't use up the budget ahead of one.
const first_turn = 12

// Runs rounds until a survey of all the samples leads to no call, and returns that survey.
pub fn run_rounds(
  request: Request,
  edit ledger: Ledger,
  formula: fn(F64) -> F64,
  go_on: fn() -> Bool,
) -> Survey {
  proved require request.grid_points >= 2
  claim result.is_of(request, ledger.samples)
  claim result.is_settled() or ledger.is_spent()

  claim before ask(_) { may_ask(old ledger) }
  claim before call_formula(x, _) { may_call(x, old ledger) }
  claim has_recorded_calls(old ledger, ledger)
  claim if go_on() { ledger.is_stopped == (old ledger).is_stopped }

  var survey = Survey.new(request, ledger.samples), recent = Recent.new()
  var leads = survey.leads(), turn = first_turn
  loop {
    invariant has_recorded_calls(old ledger, ledger)
    invariant turn > 0 and survey.samples.size <= ledger.samples.size
    invariant if survey.samples.size == ledger.samples.size {
      survey.is_of(request, ledger.samples)
        and (if leads.is_empty() { survey.is_settled() })
        and every lead in leads { lead.is_open_in(survey.samples) }
    }

    decreases (ledger.budget - ledger.new_calls, ledger.samples.size - survey.samples.size)

    seen = ledger.samples.size
    prove every lead in leads {
      if survey.samples.size == seen { lead.is_open_in(ledger.samples) }
    } by {
      if survey.samples.size == seen { stays_open(lead, survey.samples, ledger.samples) }
    }

    run_round(leads, turn, request, edit ledger, formula, go_on)
    if ledger.samples.size == survey.samples.size { return survey }

    if ledger.samples.size > seen {
      // The next round looks near these calls, and has no leads if a survey would be as quick.
      leads = recent.leads_after(ledger.samples[seen..], ledger.samples.size, survey)

      // The turns get longer, since Brent's method starts afresh in each.
      if turn <= request.budget / 2 { turn *= 2 }
    } else {
      // This round made no call, so the next one looks at all the samples again.
      recent = Recent.new()
      survey.renew(ledger.samples)
      leads = survey.leads()
    }
  }
}

fn run_round(
  leads: [Lead],
  turn: Int,
  request: Request,
  edit ledger: Ledger,
  formula: fn(F64) -> F64,
  go_on: fn() -> Bool,
) {
  require request.grid_points >= 2

  // The first lead gets a call if the budget and the caller allow one.
  claim if turn > 0 and leads.size > 0 and leads[0].is_open_in((old ledger).samples) {
    ledger.samples.size > (old ledger).samples.size or ledger.is_spent()
  }

  claim before ask(_) { may_ask(old ledger) }
  claim before call_formula(x, _) { may_call(x, old ledger) }
  claim has_recorded_calls(old ledger, ledger)
  claim if go_on() { ledger.is_stopped == (old ledger).is_stopped }

  for lead in leads {
    invariant has_recorded_calls(old ledger, ledger)

    pursue(lead, turn, request, edit ledger, formula, go_on)
  }
}
