// Narrows a sign change by Brent's method, from "Algorithms for Minimization without Derivatives"
// (1973), chapter 4. It interpolates while that makes good progress, and otherwise it bisects.

import ./sample { Gap, Sample }

pub type Brent {
  // The end of the bracket that's nearer to zero.
  best: Sample,
  // The other end, which has the opposite sign.
  other: Sample,
  // The third point to interpolate through, which may be the same as `other`.
  previous: Sample,
  last_step: F64,
  step_before_last: F64,
}

pub fn Brent.new(gap: Gap) -> Brent {
  best = gap.best()
  other = if best.x == gap.left.x { gap.right } else { gap.left }
  Brent { best, other, previous: other, last_step: gap.width(), step_before_last: gap.width() }
}

pub fn Brent.bracket(self) -> Gap { Gap.joining(@best, @other) }

// Chooses the next input, on the way to a bracket that's no wider than `goal`.
pub fn Brent.next_input(edit self, goal: F64) -> F64 {
  claim if (old self).bracket().has_room() { (old self).bracket().has(result) }

  // Interpolation tends to close in from one side. A step of this size lands on the other side.
  least_step = max(goal / 2.0, @best.x.abs() * F64.epsilon())
  to_middle = @other.x / 2.0 - @best.x / 2.0

  step = @interpolated_step(to_middle)
  is_safe = @step_before_last.abs() >= least_step
    and @best.height() < @previous.height()
    and 0.0 <= step / to_middle < 1.5
    and step.abs() < @step_before_last.abs() / 2.0

  @step_before_last = if is_safe { @last_step } else { to_middle }
  @last_step = if is_safe { step } else { to_middle }
  @bracket().inside(@best.x + max(@last_step.abs(), least_step).copysign(to_middle))
}

// Returns the step from `best` to the zero of an inverse quadratic through the three points, or of
// a line if there are only two. After an overflow it's NaN or infinite, and so isn't safe.
fn Brent.interpolated_step(self, to_middle: F64) -> F64 {
  s = @best.value / @previous.value
  if @previous.x == @other.x { return 2.0 * to_middle * s / (s - 1.0) }

  q = @previous.value / @other.value
  r = @best.value / @other.value
  numerator = (@best.x - @previous.x) * (r - 1.0) - 2.0 * to_middle * q * (q - r)
  s * numerator / ((q - 1.0) * (r - 1.0) * (s - 1.0))
}

// Takes in the answer for `next_input`. Returns false if the method can't go on from it, because
// it's zero or isn't finite.
pub fn Brent.advance(edit self, sample: Sample) -> Bool {
  if not sample.is_ordinary() { return false }

  if sample.region() == @other.region() {
    @other = @best
    @last_step = sample.x - @best.x
    @step_before_last = @last_step
  }

  (@previous, @best) = (@best, sample)
  if @other.height() < sample.height() { (@previous, @best, @other) = (sample, @other, sample) }
  true
}
