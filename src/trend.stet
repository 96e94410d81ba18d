// Judges what the formula does as it approaches a narrow place, from the samples on one side.
//
// Near a root or a pole, the height goes as a power of the distance. The exponent is positive for
// a root, negative for a pole, and close to zero for a jump.

import ./sample { Sample }

pub type Trend =
  // No sample is near enough to tell.
  | unknown
  // It has headed for zero at each step.
  | vanishing
  // Its last step headed for zero, which may be noise.
  | falling
  | level
  // It's growing, but over too few samples to rule out noise.
  | rising
  | blowing_up

// Samples that are further off than this many widths of the place say little about it, unless
// they keep to the trend of a nearer one.
const reach = 1000.0

// Beyond this many widths other terms may outweigh a pole, so a level step doesn't rule one out.
const pole_reach = 32.0

// These are near enough to zero to catch a fifth root, and a pole like one over a cube root.
const falling_exponent = 0.1
const rising_exponent = -0.2

// It takes this many steps in a row to vanish or to blow up.
pub const steps_to_judge = 3

// `side` starts at one end of the place and leads away from it. `far_end` is its other end.
pub fn trend(side: [Sample], far_end: F64) -> Trend {
  steps = steps_of(side, far_end)
  nearest = steps.first() else return :unknown
  if not nearest.widths <= reach { return :unknown }

  is_enough = steps.size >= steps_to_judge
  if is_enough and steps.all(step => step.exponent <= rising_exponent) { return :blowing_up }
  if is_enough and steps.all(step => step.exponent >= falling_exponent) { return :vanishing }
  if nearest.exponent >= falling_exponent { return :falling }

  is_rising = nearest.exponent <= rising_exponent
    and steps.all(step => step.exponent <= rising_exponent or step.widths > pole_reach)
  if is_rising { :rising } else { :level }
}

pub fn Trend.nears_zero(self) -> Bool { self is :vanishing | :falling }

// `widths` is how far off the step's outer sample is, in widths of the place.
data Step { exponent: F64, widths: F64 }

// Distances are taken from the far end, wherever in the place the root or pole may be. That can
// exaggerate an exponent, but can't hide one.
fn steps_of(side: [Sample], far_end: F64) -> List<Step> {
  var steps = List<Step>()
  for index in 1..side.size {
    (inner, outer) = (side[index - 1], side[index])
    if not inner.is_ordinary() or outer.region() != inner.region() { break }

    distance = outer.x - far_end
    steps.push(Step {
      exponent: (outer.value / inner.value).ln() / (distance / (inner.x - far_end)).ln(),
      widths: distance / (side[0].x - far_end),
    })
  }

  steps
}
