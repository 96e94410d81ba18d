// Spends calls on one lead.

import ./brent { Brent }
import ./ledger { Ledger }
import ./request { Request }
import ./survey { Lead }

// Follows a lead until it's narrow enough, something unexpected turns up or the budget is spent.
// The next survey decides what's left to do.
pub fn pursue(lead: Lead, request: Request, edit ledger: Ledger, formula: fn(F64) -> F64) {
  :sign_change(gap) = lead
  var brent = Brent.new(gap)
  while brent.bracket().width() > request.resolution {
    sample = ledger.evaluate(brent.next_input(request.resolution), formula) else return
    if not brent.advance(sample) { return }
  }
}
