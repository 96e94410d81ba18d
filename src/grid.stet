// Where the first samples are taken.

part of request

pub fn Request.grid_point(self, index: Int) -> F64 {
  require 0 <= index < @grid_points
  claim if @fault() is none { @low <= result <= @high }
  claim if @fault() is none { @is_grid_point(index, result) }

  if index == 0 { return @low }
  if index == @grid_points - 1 { return @high }

  proof if @is_moderate() {
    point_is_in_reach(@low, @high, F64(index), @gaps())
    point_is_not_too_low(@low, @high, F64(index), @gaps())
    point_is_not_too_high(@low, @high, F64(index), @gaps())
  }

  x = match @spacing {
    :even => @even_point(index)
    :ratio => @ratio_point(index)
  }

  // The ledger would skip a point that rounding had put outside the range.
  if x > @high { @high } else if x >= @low { x } else { @low }
}

fn Request.even_point(self, index: Int) -> F64 {
  // Multiplying first keeps round numbers round, but it overflows in a huge range.
  offset = (@high - @low) * F64(index) / @gaps()
  fraction = F64(index) / @gaps()
  if offset.is_finite() { @low + offset } else { @low * (1.0 - fraction) + @high * fraction }
}

// Returns low * (high / low)^(index / gaps). Over many decades that ratio can overflow, and it
// magnifies the exponent's rounding until two grids no longer share their points. So the whole
// powers of two are set aside, and only what's left of them is rounded.
fn Request.ratio_point(self, index: Int) -> F64 {
  (low, low_exponent) = @low.frexp()
  (high, high_exponent) = @high.frexp()
  doublings = (F64(high_exponent) - F64(low_exponent)) * F64(index)
  whole = (doublings / @gaps()).floor()
  rest = (doublings - whole * @gaps()) / @gaps()

  x = low * (high / low).pow(F64(index) / @gaps()) * rest.exp2()
  x.ldexp((F64(low_exponent) + whole).to_int_clamped())
}

// How far a known input may be from an inner grid point and still stand in for it, since two grids
// can round the same point differently.
pub fn Request.grid_slack(self, point: F64) -> F64 {
  claim if @fault() is none and @low <= point { result >= 0.0 }

  // Going by the range's size would let one input stand in for whole decades at its lower end.
  if @spacing is :ratio { return 2e-15 * point }

  size = @low.abs() + @high.abs()
  if size.is_finite() { 1e-15 * size } else { 2e-15 * (@low.abs() / 2.0 + @high.abs() / 2.0) }
}

// Returns true if a grid point that begins a step lies in the gap or at an end of it, but for
// rounding.
pub fn Request.meets_grid(self, gap: Gap) -> Bool {
  require @grid_points >= 2

  point = @grid_point(@step_around(gap.right.x))
  gap.left.x - point <= @grid_slack(point)
}

// Returns the index of the grid point that begins the step around `x`.
fn Request.step_around(self, x: F64) -> Int {
  require @grid_points >= 2
  claim 0 <= result < @grid_points - 1
  claim if @spacing is :ratio { @is_step_around(result, x) }

  var first = 0, last = @grid_points - 1
  while last - first > 1 {
    // The step lies from `first` to `last`. That needs no proof that the points are in order.
    invariant (first == 0 or @has_reached(first, x))
      and (last == @grid_points - 1 or not @has_reached(last, x))
    decreases last - first

    middle = first + (last - first) / 2
    if @has_reached(middle, x) { first = middle } else { last = middle }
  }

  first
}

// An input that could stand in for a grid point has reached it, whichever way it was rounded.
fn Request.has_reached(self, index: Int, x: F64) -> Bool {
  require 0 <= index < @grid_points

  point = @grid_point(index)
  point <= x or point - x <= @grid_slack(point)
}

// The grid has both ends of the range, and an even grid's other points are evenly spaced but for
// rounding. The prover can't follow `pow`, so a ratio grid's spacing is left to the tests.
pub spec fn Request.is_grid_point(self, index: Int, x: F64) -> Bool {
  if index == 0 { return x == @low }
  if index == @grid_points - 1 { return x == @high }
  if not (@spacing is :even and @is_moderate() and 0 < index < @grid_points) { return true }
  is_part_way(@low, @high, F64(index) / (F64(@grid_points) - 1.0), x)
}

// The input has got to this grid point, but for rounding, and not to the next. The last step has
// both of its ends.
pub spec fn Request.is_step_around(self, index: Int, x: F64) -> Bool {
  if not 0 <= index < @grid_points - 1 { return false }

  (start, end) = (@grid_point(index), @grid_point(index + 1))
  (index == 0 or start <= x or start - x <= 2e-15 * start)
    and (index == @grid_points - 2 or not end <= x)
}

// The prover can't follow rounding among numbers that are much larger than these.
spec fn Request.is_moderate(self) -> Bool {
  -1e40 <= @low <= @high <= 1e40 and @grid_points <= 1_000_000_000_000
}

spec fn is_part_way(low: F64, high: F64, fraction: F64, x: F64) -> Bool {
  exact = low + (high - low) * fraction
  min(exact - rounding(low, high), high) <= x <= exact + rounding(low, high)
}

spec fn rounding(low: F64, high: F64) -> F64 { 1e-14 * (low.abs() + high.abs()) + 1e-30 }

// These are separate lemmas because the prover can't follow the rounding of all three at once.
proof fn point_is_in_reach(low: F64, high: F64, index: F64, gaps: F64) {
  require -1e40 <= low <= high <= 1e40, 1.0 <= index <= gaps <= 1e12
  claim ((high - low) * index / gaps).is_finite() and low + (high - low) * index / gaps >= low
}

proof fn point_is_not_too_low(low: F64, high: F64, index: F64, gaps: F64) {
  require -1e40 <= low <= high <= 1e40, 1.0 <= index <= gaps <= 1e12
  claim low + (high - low) * (index / gaps) - rounding(low, high)
    <= low + (high - low) * index / gaps
}

proof fn point_is_not_too_high(low: F64, high: F64, index: F64, gaps: F64) {
  require -1e40 <= low <= high <= 1e40, 1.0 <= index <= gaps <= 1e12
  claim low + (high - low) * index / gaps
    <= low + (high - low) * (index / gaps) + rounding(low, high)
}
