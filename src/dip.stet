// Looks for the bottom of a dip, where the formula may touch zero or cross it twice between
// samples.

import ./request { Request }
import ./sample { Gap, Sample }

// Three consecutive samples with the same sign, of which `bottom` is the nearest to zero. At an end
// of the range, `left` or `right` is the same sample as `bottom`.
pub data Dip { left: Sample, bottom: Sample, right: Sample }

// Samples may catch only the rim of a narrow dip, so allow for it to be this many times steeper.
const hidden_steepness = 100.0

// A step that's less than this part of the wider side says too little about that side.
pub const least_step = 1.0 / 16.0

pub const golden_section = 0.381966011250105

// A step has done little if it leaves over this part of a dip's width. That's more than either
// golden section.
const slow_progress = 0.7

pub fn Dip.span(self) -> Gap { Gap { left: @left, right: @right } }

pub fn Dip.width(self) -> F64 { @right.x - @left.x }

pub fn Dip.has_room(self) -> Bool { @sides().any(side => side.has_room()) }

pub spec fn Dip.is_open_in(self, samples: [Sample]) -> Bool {
  [left, right] = @sides()
  @has_room() and left.is_open_in(samples) and right.is_open_in(samples)
}

// Returns true if the dip could reach zero, and hasn't been seen to lie within tolerance
// throughout.
pub fn Dip.may_hide_root(self, request: Request) -> Bool {
  if request.is_near_zero(@left) and request.is_near_zero(@right) { return false }

  @sides().any(side => could_reach_zero(@bottom, side, @wider_side().width(), request))
}

// Returns true if the formula could fall from `bottom` to zero within `distance`, going by the
// slope of `wall`. A wall with no width has no slope.
pub fn could_reach_zero(bottom: Sample, wall: Gap, distance: F64, request: Request) -> Bool {
  // Both widths may be infinite.
  widths = if distance == wall.width() { 1.0 } else { distance / wall.width() }
  fall = (wall.right.value - wall.left.value).abs() * widths
  bottom.height() - request.tolerance <= hidden_steepness * fall
}

// Chooses the lowest point of a parabola through the samples. If the last step did little to narrow
// the dip from `last_width`, it takes a golden section of the wider side instead.
pub fn Dip.next_input(self, last_width: F64) -> F64 {
  claim if @has_room() {
    @left.x < result < @bottom.x or @bottom.x < result < @right.x
  }

  wider = @wider_side()
  if @width() > slow_progress * last_width { return @step_into(wider, golden_section) }

  x = @vertex()
  is_useful =
    (x - @bottom.x).abs() >= least_step * wider.width() and @sides().any(side => side.has(x))
  if is_useful { x } else { @step_into(wider, least_step) }
}

// Takes in the answer for `next_input`. Returns false if this is no longer a plain dip, because the
// sample has another sign or ties with the bottom.
pub fn Dip.advance(edit self, sample: Sample) -> Bool {
  if sample.region() != @bottom.region() or sample.value == @bottom.value { return false }

  is_left = sample.x < @bottom.x
  if sample.height() < @bottom.height() {
    if is_left { @right = @bottom } else { @left = @bottom }
    @bottom = sample
  } else if is_left {
    @left = sample
  } else {
    @right = sample
  }

  true
}

fn Dip.sides(self) -> [Gap; 2] {
  [Gap { left: @left, right: @bottom }, Gap { left: @bottom, right: @right }]
}

fn Dip.wider_side(self) -> Gap {
  [left, right] = @sides()
  if (left.has_room() and left.width() > right.width()) or not right.has_room() {
    left
  } else {
    right
  }
}

fn Dip.step_into(self, side: Gap, part: F64) -> F64 {
  far_end = if side.left.x == @bottom.x { side.right.x } else { side.left.x }
  side.inside(@bottom.x + part * (far_end - @bottom.x))
}

// This is NaN at an end of the range.
fn Dip.vertex(self) -> F64 {
  (before, after) = (@bottom.x - @left.x, @right.x - @bottom.x)
  slope_ratio = (@right.value - @bottom.value) / (@left.value - @bottom.value) * (before / after)
  @bottom.x - before / 2.0 + @width() / 2.0 / (1.0 + slope_ratio)
}
