// Tells a blowup from a jump, at a sign change that has been settled outside the tolerance.

import ./sample { Gap }
import ./survey { Survey }
import ./trend { steps_to_judge, trend }

// The drop from a top stair is sudden if it's seen within this many times that stair's width.
const sudden_drop = 64.0

// If the values blow up toward this gap, returns how many samples on each side it takes to show it.
pub fn samples_showing_blowup(survey: Survey, index: Size) -> Size? {
  require index < survey.samples.size - 1

  if survey.trends(index, index + 1, :each_sample).has(:blowing_up) { return steps_to_judge }
  stairs_showing_blowup(survey, index, index + 1)
    else stairs_showing_blowup(survey, index + 1, index)
}

// A formula that rounds its input, as `tanf(x)` and `tan(x + 100)` do, climbs to a pole by stairs,
// and the top one looks like the side of a jump. So this judges by one sample from each stair.
fn stairs_showing_blowup(survey: Survey, end: Size, far_end: Size) -> Size? {
  require end < survey.samples.size, far_end < survey.samples.size

  origin = survey.samples[far_end]
  side = survey.side(end, far_end, :up_stairs)
  [top_stair, next_stair, ..] = side.samples else return none

  // A top that's wide, or that may slope off gently between its samples, is a real jump's.
  (top, drop) = (Gap.joining(top_stair, origin), Gap.joining(next_stair, origin))
  is_rounding = survey.request.is_fine(drop) and drop.width() <= sudden_drop * top.width()
  if is_rounding and trend(side.samples, origin.x) is :blowing_up { side.depth } else { none }
}
