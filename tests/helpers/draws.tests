// Draws random numbers for generated tests.

import random

// Draws a number whose logarithm is evenly spread.
pub fn between(edit rng: random.Rng, low: F64, high: F64) -> F64 {
  low * (high / low).pow(rng.float())
}

pub fn either_sign(edit rng: random.Rng) -> F64 {
  if rng.below(2) == 0 { -1.0 } else { 1.0 }
}

// Draws a resolution from zero to one that's coarser than the grid.
pub fn any_resolution(edit rng: random.Rng) -> F64 {
  if rng.below(8) == 0 { 0.0 } else { between(edit rng, 1e-16, 1.0) }
}

// Returns a number from -1 to 1 that depends on every bit of x.
pub fn noise(x: F64) -> F64 {
  var rng = random.new(x.bits())
  2.0 * rng.float() - 1.0
}
