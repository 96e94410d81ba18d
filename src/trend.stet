// Judges what the formula does as it approaches a narrow place, from the samples on one side.
//
// Near a root or a pole, the height goes as a power of the distance. The exponent is positive for
// a root, negative for a pole, and close to zero for a jump.

import ./sample { Sample }

pub type Trend =
  // No sample is near enough to tell.
  | unknown
  // It's heading for zero.
  | falling
  | level
  // It's growing, but over too few samples to rule out noise.
  | rising
  | blowing_up

// Samples that are further off than this many widths of the place say little about it.
const reach = 1000.0

// These are near enough to zero to catch a fifth root, and a pole like one over a cube root.
const falling_exponent = 0.1
const rising_exponent = -0.2

// A blowup has to grow over this many steps in a row.
pub const steps_to_judge = 3

// `side` starts at one end of the place and leads away from it. `far_end` is its other end.
pub fn trend(side: [Sample], far_end: F64) -> Trend {
  exponents = step_exponents(side, far_end)
  nearest = exponents.first() else return :unknown
  if nearest >= falling_exponent { return :falling }
  if not exponents.all(exponent => exponent <= rising_exponent) { return :level }
  if exponents.size < steps_to_judge { :rising } else { :blowing_up }
}

// Distances are taken from the far end, wherever in the place the root or pole may be. That can
// exaggerate an exponent, but can't hide one.
fn step_exponents(side: [Sample], far_end: F64) -> List<F64> {
  var exponents = List<F64>()
  for index in 1..side.size {
    (inner, outer) = (side[index - 1], side[index])
    is_near = (outer.x - far_end) / (side[0].x - far_end) <= reach
    if not (is_near and inner.is_ordinary() and outer.region() == inner.region()) { break }

    distance_ratio = (outer.x - far_end) / (inner.x - far_end)
    exponents.push((outer.value / inner.value).ln() / distance_ratio.ln())
  }

  exponents
}
