// Spends calls on one lead.

import ./brent { Brent }
import ./calls { ask, ask_and_call, call_formula, has_recorded_calls, may_ask, may_call }
import ./dip { Dip }
import ./ledger { Ledger }
import ./request { Request }
import ./sample { Gap, Sample, is_untried }
import ./survey { Lead }

// How much to narrow a lead that's already within the resolution, before it's judged again.
const zoom = 64.0

// A lead that's being followed. `goal` is the width to narrow it to.
type Pursuit =
  | narrowing(brent: Brent, goal: F64)
  | descending(dip: Dip, last_width: F64, goal: F64)
  | bisecting(gap: Gap, goal: F64)
  | probing(F64)

// Follows a lead until it's narrow enough, something unexpected turns up, or `turn` calls or the
// budget are spent. The next survey decides what's left to do.
pub fn pursue(
  lead: Lead,
  turn: Int,
  request: Request,
  edit ledger: Ledger,
  formula: fn(F64) -> F64,
  go_on: fn() -> Bool,
) {
  require request.grid_points >= 2

  // It makes a call if the budget and the caller allow one.
  claim if turn > 0 and not (old ledger).is_spent() and lead.is_open_in((old ledger).samples) {
    ledger.samples.size > (old ledger).samples.size or ledger.is_stopped
  }

  claim if (old ledger).is_spent() { ledger.is_spent() }

  claim before ask(_) { may_ask(old ledger) }
  claim before call_formula(x, _) { may_call(x, old ledger) }
  claim has_recorded_calls(old ledger, ledger)
  claim if go_on() { ledger.is_stopped == (old ledger).is_stopped }

  var pursuit = Pursuit.new(lead, request)
  for calls in 0..turn {
    invariant has_recorded_calls(old ledger, ledger)
    invariant ledger.is_stopped == (old ledger).is_stopped
    invariant ledger.samples.size == (old ledger).samples.size + calls
    invariant if calls == 0 {
      identical(ledger, old ledger) and identical(pursuit, Pursuit.new(lead, request))
    }

    x = pursuit.next_input()
    prove if calls == 0 and lead.is_open_in(ledger.samples) { is_untried(x, ledger.samples) }
    sample = ledger.evaluate(x, input => ask_and_call(input, formula, go_on)) else return
    if not pursuit.advance(sample, request) { return }
  }
}

fn Pursuit.new(lead: Lead, request: Request) -> Pursuit {
  require request.grid_points >= 2

  match lead {
    :sign_change(gap) => :narrowing(Brent.new(gap), goal_for(gap, request))
    :dip(dip) => :descending(dip, F64.infinity(), goal_for(dip.span(), request))
    :edge(gap) => :bisecting(gap, goal_for(gap, request))
    :probe(x) => :probing(x)
  }
}

fn Pursuit.next_input(edit self) -> F64 {
  match edit self {
    :narrowing(brent, goal) => brent.next_input(goal)
    :descending(dip, last_width, _) => dip.next_input(last_width)
    :bisecting(gap, _) => gap.middle()
    :probing(x) => x
  }
}

// Takes in the answer for `next_input`, and returns whether to go on.
fn Pursuit.advance(edit self, sample: Sample, request: Request) -> Bool {
  require request.grid_points >= 2

  match edit self {
    :narrowing(brent, goal) => brent.advance(sample) and not is_done(brent.bracket(), goal, request)
    :descending(dip, last_width, goal) => {
      last_width = dip.width()
      dip.advance(sample) and dip.has_room() and dip.width() > goal and dip.may_hide_root(request)
    }
    :bisecting(gap, goal) => {
      move_end(edit gap, sample)
        and not is_done(gap, goal, request)
        and not request.are_ends_near_zero(gap)
    }
    :probing(_) => false
  }
}

// Moves the end that has the sample's kind of value to the sample. Returns false if neither has.
fn move_end(edit gap: Gap, sample: Sample) -> Bool {
  if sample.region() == gap.left.region() {
    gap.left = sample
  } else if sample.region() == gap.right.region() {
    gap.right = sample
  } else {
    return false
  }

  true
}

fn goal_for(gap: Gap, request: Request) -> F64 {
  require request.grid_points >= 2

  if request.is_resolved(gap) { gap.width() / zoom } else { request.resolution_in(gap) }
}

fn is_done(gap: Gap, goal: F64, request: Request) -> Bool {
  require request.grid_points >= 2

  if not gap.has_room() { return true }
  if request.is_near_zero(gap.best()) { request.is_resolved(gap) } else { gap.width() <= goal }
}
