// Returns the inputs that the method tries, up to a zero or a bracket that's 1e-9 wide.
fn inputs_tried(low: F64, high: F64, formula: fn(F64) -> F64) -> List<F64> {
  left = Sample { x: low, value: formula(low) }
  var brent = Brent.new(Gap { left, right: Sample { x: high, value: formula(high) } })
  var tried = List<F64>()
  while brent.bracket().width() > 1e-9 {
    x = brent.next_input(1e-9)
    expect brent.bracket().has(x) and brent.bracket().changes_sign()
    tried.push(x)
    if not brent.advance(Sample { x, value: formula(x) }) { break }
  }

  tried
}

test "Brent's first step is along the secant" {
  expect inputs_tried(0.0, 4.0, x => x - 1.0) == [1.0]
}

test "Brent's second step is exact if x is a quadratic of the value" {
  // The first step stays on the better end's side, and so leaves three points to go through.
  expect inputs_tried(1.0, 6.0, x => x.sqrt() - 2.0)[1].is_near(4.0, 1e-14)
}

test "a smooth root takes a few calls, where bisection would take 30" {
  expect inputs_tried(2.0, 3.0, x => x * x * x - 2.0 * x - 5.0).size <= 6
  expect inputs_tried(0.0, 1.0, x => x.cos() - x).size <= 6
}

test "bisection takes over where interpolation is no use" {
  expect inputs_tried(0.0, 1.0, x => if x < 0.3 { -1.0 } else { 1.0 }).size == 30
  expect inputs_tried(0.0, 1.0, x => if x < 0.3 { -1e-9 } else { 1e9 }).size <= 90
  expect inputs_tried(0.0, 1.0, x => (x - 0.3).powi(9)).size <= 90
}
