// Whether a sign change is called a root, a jump or a blowup, over drawn shapes, places and
// resolutions. The claims permit any of these for a narrow gap that's outside the tolerance.

import random
import ../src/request { Request }
import ./helpers/draws { between, either_sign }
import ./helpers/reports { kinds }
import ./helpers/requests { over }
import ./helpers/searches { checked_search }

table Shape         | verdict: Str {
  saturating_root   | "crossing"
  resonance         | "crossing"
  root_below_a_step | "crossing"
  jump_with_tails   | "jump"
  jump_with_decay   | "jump"
  jump_with_a_crest | "jump"
  pole              | "blowup"
  pole_on_one_side  | "blowup"
}

// Each shape changes sign at zero, and bends within about 1 of it.
fn Shape.value(self, u: F64) -> F64 {
  sign = if u < 0.0 { -1.0 } else { 1.0 }
  match self {
    :saturating_root => u.tanh()
    :resonance => u / (1.0 + u * u) + 1e-3 * u.tanh()
    :root_below_a_step => if u < 0.0 { -1.0 } else { u.tanh() }
    :jump_with_tails => sign * (1e-6 + 1.0 / (1.0 + u.abs()))
    :jump_with_decay => sign * (1e-3 + (-u.abs()).exp())
    :jump_with_a_crest => if u < 0.0 { -1e-3 } else { 1e-3 + 1.0 / (1.0 + u * u) }
    :pole => sign + 1.0 / u
    :pole_on_one_side => if u <= 0.0 { -1.0 } else { 1.0 + 1.0 / u }
  }
}

// Draws a place that's on the grid point at 4, close to it, or anywhere in the next step.
fn draw_place(edit rng: random.Rng) -> F64 {
  match rng.below(4) {
    0 => 4.0
    1 => 4.0 - between(edit rng, 1e-15, 0.1)
    2 => 4.0 + between(edit rng, 1e-15, 0.1)
    else => 4.0 + rng.float()
  }
}

test "a shape that's 50 resolutions wide or more gets the right verdict anywhere" (seed: u64) {
  var rng = random.new(seed)
  resolution = between(edit rng, 1e-12, 1.0 / 256.0)
  width = between(edit rng, 50.0 * resolution, 1.0)
  at = draw_place(edit rng)
  side = either_sign(edit rng)
  for shape in Shape.all {
    report = checked_search(
      Request { ..over(0.0, 10.0), resolution },
      x => shape.value(side * (x - at) / width),
    )
    expect "{shape}: {kinds(report)}" == "{shape}: {shape.verdict}"
  }
}

test "a pole is a blowup, with samples that show it, however the input is rounded" (seed: u64) {
  var rng = random.new(seed)
  request = Request { ..over(0.0, 10.0), resolution: between(edit rng, 1e-16, 1e-3) }
  stair = between(edit rng, 1e-15, 1e-6)
  at = draw_place(edit rng)
  order = between(edit rng, 1.0, 3.0)

  // No stair is at the pole itself, where the value would be infinite.
  offset = 0.01 + 0.98 * rng.float()
  report = checked_search(request, x => {
    distance = stair * (((x - at) / stair).floor() + offset)
    distance.sign() / distance.abs().pow(order)
  })

  expect kinds(report) == "blowup"
  heights = report.suspects[0].evidence.samples.map(sample => sample.value.abs())
  expect heights.any(top => top > 2.0 * heights[0] or top > 2.0 * heights[heights.size - 1])
}

test "a jump between stairs that any resolution can see is a jump" (seed: u64) {
  var rng = random.new(seed)
  request = Request { ..over(0.0, 10.0), resolution: between(edit rng, 1e-16, 1e-4) }
  stair = between(edit rng, 1.0 / 200.0, 1.0)
  at = draw_place(edit rng)
  report = checked_search(request, x => 1.0 / (((x - at) / stair).floor() + 0.5))
  expect kinds(report) == "jump"
}
