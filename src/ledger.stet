// Keeps every answer that the formula has given. All calls of the formula go through here, so no
// mistake in the numerical code can repeat an input, leave the range, overspend the budget or go on
// after a stop.

import ./sample { Sample, has_no_repeats, is_among, is_untried }

pub type Ledger {
  pub readonly low: F64,
  pub readonly high: F64,
  pub readonly budget: Int,
  // The known samples come first, and then the new ones.
  pub readonly samples: List<Sample>,
  pub readonly new_calls: Int = 0,
  pub readonly is_stopped: Bool = false,
  pub readonly known: ProofOnly<List<Sample>>,
  tried: Set<u64>,
}
  claim 0 <= @new_calls <= @budget and if @is_stopped { @new_calls < @budget }
  claim @samples.size == @known.size + @new_calls
  claim every sample in @known { is_among(sample, @samples) }
  claim every sample in @samples { @low <= sample.x <= @high }
  claim every sample in @samples { @tried.has(key_of(sample.x)) }
  claim every key in @tried {
    any sample in @samples { key_of(sample.x) == key }
  }
  claim has_no_repeats(@samples)

pub fn Ledger.new(low: F64, high: F64, budget: Int, known: [Sample]) -> Ledger {
  require budget >= 0
  proved require has_no_repeats(known) and every sample in known { low <= sample.x <= high }
  claim identical(result.known, known) and identical(result.samples, known)

  var tried = Set<u64>()
  for sample in known { _ = tried.add(key_of(sample.x)) }
  Ledger { low, high, budget, samples: known, known: proof_only(known), tried }
}

pub fn Ledger.has_tried(self, x: F64) -> Bool { @tried.has(key_of(x)) }

// A stop ends the calls just as the budget's running out does.
pub fn Ledger.is_spent(self) -> Bool { @is_stopped or @new_calls >= @budget }

// Calls the formula, unless the budget is spent, or `x` is out of range or has been tried. The
// formula returns none if the caller would rather stop.
pub fn Ledger.evaluate(edit self, x: F64, formula: fn(F64) -> F64?) -> Sample? {
  claim if not (old self).is_spent() and is_untried(x, old @samples) {
    result is not none or @is_stopped
  }

  if @is_spent() or not @low <= x <= @high or @has_tried(x) { return none }

  value = formula(x) else {
    @is_stopped = true
    return none
  }

  sample = Sample { x, value }
  _ = @tried.add(key_of(x))
  @samples.push(sample)
  @new_calls += 1
  sample
}

// 0.0 and -0.0 have different bits, but they're the same input.
fn key_of(x: F64) -> u64 {
  if x == 0.0 { 0 } else { x.bits() }
}
