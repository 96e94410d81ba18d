// The only way to the caller's two callbacks, and the terms in which their calls are claimed.

import ./ledger { Ledger }
import ./sample { Sample, has_input, is_among }

// Returns none if the caller would rather stop.
pub fn ask_and_call(x: F64, formula: fn(F64) -> F64, go_on: fn() -> Bool) -> F64? {
  if ask(go_on) { call_formula(x, formula) } else { none }
}

// A claim can't name a callback's calls, so claims name those of these two functions instead. Other
// code must only pass the callbacks on to `ask_and_call`, or the claims wouldn't count its calls.
pub fn call_formula(x: F64, formula: fn(F64) -> F64) -> F64 { formula(x) }
pub fn ask(go_on: fn() -> Bool) -> Bool { go_on() }

// A claim only sees the calls that its own function makes. So each stage of the search claims the
// next three terms, of the ledger that it starts with, and the search's own claims follow from
// them. A stage also claims that a `go_on` which is always true can't stop it, as `search_from`
// needs.

// Askings and calls take turns, and nothing follows a stop.
pub spec fn may_ask(start: Ledger) -> Bool {
  not start.is_stopped and ask never returned false and ask.calls.size == call_formula.calls.size
}

// The caller has just said to go on, the budget has room, and the input is a new one in the range.
pub spec fn may_call(x: F64, start: Ledger) -> Bool {
  not start.is_stopped
    and ask never returned false
    and ask.calls.size == call_formula.calls.size + 1
    and start.new_calls + call_formula.calls.size < start.budget
    and start.low <= x <= start.high
    and not has_input(start.samples, x)
    and every call_formula(earlier, _) returned _ { earlier != x }
}

// The ledger has what it started with, the calls and any stop since then, and nothing else.
pub spec fn has_recorded_calls(start: Ledger, ledger: Ledger) -> Bool {
  identical((ledger.low, ledger.high, ledger.budget), (start.low, start.high, start.budget))
    and ledger.samples.size == start.samples.size + call_formula.calls.size
    and ledger.new_calls == start.new_calls + call_formula.calls.size
    and ledger.is_stopped == (start.is_stopped or ask returned false)
    and ask.calls.size == call_formula.calls.size + Int(ledger.is_stopped) - Int(start.is_stopped)
    and (every sample in start.samples { is_among(sample, ledger.samples) })
    and (every call_formula(x, _) returned value { is_among(Sample { x, value }, ledger.samples) })
    and every sample in ledger.samples {
      is_among(sample, start.samples) or any call_formula(x, _) returned value {
        identical(sample.x, x) and identical(sample.value, value)
      }
    }
}
