// Spends calls on one lead.

import ./brent { Brent }
import ./ledger { Ledger }
import ./request { Request }
import ./survey { Lead }
import ./sample { Gap }

// How much to narrow a lead that's already within the resolution, before it's judged again.
const zoom = 64.0

// Follows a lead until it's narrow enough, something unexpected turns up or the budget is spent.
// The next survey decides what's left to do.
pub fn pursue(lead: Lead, request: Request, edit ledger: Ledger, formula: fn(F64) -> F64) {
  :sign_change(gap) = lead
  goal = goal_for(gap.width(), request)
  var brent = Brent.new(gap)
  loop {
    sample = ledger.evaluate(brent.next_input(goal), formula) else return
    if not brent.advance(sample) or is_done(brent.bracket(), goal, request) { return }
  }
}

fn goal_for(width: F64, request: Request) -> F64 {
  if width > request.resolution { request.resolution } else { width / zoom }
}

fn is_done(gap: Gap, goal: F64, request: Request) -> Bool {
  if not gap.has_room() { return true }
  gap.width() <= if request.is_near_zero(gap.best()) { request.resolution } else { goal }
}
