test "the ledger refuses a repeat, an input out of range and a call over budget" {
  var ledger = Ledger.new(-1.0, 1.0, 2, [])
  expect ledger.evaluate(0.0, x => x + 5.0) == Sample { x: 0.0, value: 5.0 }
  for refused in [0.0, -0.0, 1.5, -1.5, F64.nan()] {
    expect ledger.evaluate(refused, x => x) is none
  }

  expect ledger.evaluate(1.0, x => x) is not none
  expect ledger.evaluate(-1.0, x => x) is none
  expect ledger.samples.size == 2
}

test "a known input isn't evaluated, and doesn't count against the budget" {
  var ledger = Ledger.new(-1.0, 1.0, 1, [Sample { x: -0.0, value: 5.0 }])
  expect ledger.evaluate(0.0, x => x) is none
  expect ledger.evaluate(1.0, x => x) is not none
  expect ledger.is_spent() and ledger.new_calls == 1 and ledger.samples.size == 2
}

test "nothing is evaluated after a stop" {
  var ledger = Ledger.new(-1.0, 1.0, 5, [])
  expect ledger.evaluate(0.0, _ => none) is none
  expect ledger.evaluate(1.0, x => x) is none
  expect ledger.is_stopped and ledger.new_calls == 0 and ledger.samples.is_empty()
}
