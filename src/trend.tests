// Returns the trend to the right of the gap from -1 to 1.
fn trend_of(inputs: [F64], formula: fn(F64) -> F64) -> Trend {
  trend(inputs.map(x => Sample { x, value: formula(x) }), -1.0)
}

const doubling: List<F64> = [1.0, 2.0, 4.0, 8.0]

test "roots fall, jumps are level and poles blow up" {
  scale = each(1e-200, -1.0, 1e200)
  expect trend_of(doubling, x => scale * x) == :vanishing
  expect trend_of(doubling, x => scale * x.pow(0.2)) == :vanishing
  expect trend_of(doubling, x => scale * (100.0 + x)) == :level
  expect trend_of(doubling, x => scale * (100.0 - x)) == :level
  expect trend_of(doubling, x => scale / x) == :blowing_up
  expect trend_of(doubling, x => scale / x.cbrt()) == :blowing_up
}

test "a trend has to last to be believed" {
  expect trend_of(doubling, x => min(x, 3.0)) == :falling
  expect trend_of([1.0, 2.0, 4.0], x => 1.0 / x) == :rising
  expect trend_of(doubling, x => max(1.0 / x, 0.3 * x)) == :level
}

test "a sample that's far off, or of another kind, isn't evidence alone" {
  expect trend_of([1.0, 1e6, 2e6, 4e6], x => 1.0 / x) == :unknown
  expect trend_of([1.0, 4.0, 1e6, 4e6], x => 1.0 / x) == :blowing_up
  expect trend_of([1.0, 4.0, 200.0, 900.0], x => 1.0 + 10.0 / x) == :rising
  expect trend_of([1.0, 1e6], x => x) == :unknown
  expect trend_of(doubling, x => 1.5 - x) == :unknown
  expect trend_of(doubling, _ => F64.infinity()) == :unknown
}
