// What the caller asks for.

part grid

import ./sample { Gap, Sample }

// Describes one search.
pub data Request {
  // The lower end of the range. Both ends are part of it.
  low: F64,
  // The upper end of the range.
  high: F64,
  // A value counts as zero if it's no further from zero than this.
  tolerance: F64,
  // How closely to locate each finding, in the input's units. Zero means as closely as doubles can.
  resolution: F64,
  // How many inputs to try first, counting both ends of the range.
  grid_points: Int,
  // The most calls of the formula to make, counting those for the grid. Known samples don't count.
  budget: Int,
  // How the grid's points are spread over the range. A request that leaves this out gets `even`.
  spacing: Spacing = :even,
}

// How a grid's points are spread. `even` has to come first, since C fills a missing field with 0.
pub type Spacing =
  // Each point is the same distance from the one before.
  | even
  // Each point is the same multiple of the one before. `low` has to be above zero.
  | ratio

// Why a request was refused. The formula hasn't been called.
pub type BadRequest =
  // An end isn't finite, or `low` is above `high`.
  | bad_range
  // The tolerance is negative or isn't finite.
  | bad_tolerance
  // The resolution is negative or isn't finite.
  | bad_resolution
  // The grid has fewer than two points.
  | grid_too_small
  // The budget is less than the number of grid points that aren't known.
  | budget_too_small
  // A known sample's input isn't finite.
  | bad_known_input
  // Two known samples in the range have the same input and different values.
  | conflicting_samples
  // The spacing is by ratio, and `low` isn't above zero.
  | low_not_positive

// The budget is judged later, since what it has to cover depends on the known samples.
pub fn Request.fault(self) -> BadRequest? {
  if not (@low.is_finite() and @high.is_finite() and @low <= @high) { return :bad_range }
  if not (@tolerance.is_finite() and @tolerance >= 0.0) { return :bad_tolerance }
  if not (@resolution.is_finite() and @resolution >= 0.0) { return :bad_resolution }
  if @grid_points < 2 { return :grid_too_small }
  if @spacing is :ratio and @low <= 0.0 { :low_not_positive } else { none }
}

// Findings are told apart by samples that are much closer together than the grid's, so a coarse
// resolution is sharpened to this part of a grid step.
const coarsest_resolution = 1.0 / 256.0

pub fn Request.resolution_in(self, gap: Gap) -> F64 {
  require @grid_points >= 2

  min(@resolution, @part_of_step(coarsest_resolution, gap))
}

// Returns true if the gap is no wider than its resolution. Most gaps fail the first, quicker test.
pub fn Request.is_resolved(self, gap: Gap) -> Bool {
  require @grid_points >= 2

  gap.width() <= @resolution and @is_fine(gap)
}

pub fn Request.is_near_zero(self, sample: Sample) -> Bool { sample.height() <= @tolerance }

pub fn Request.are_ends_near_zero(self, gap: Gap) -> Bool {
  @is_near_zero(gap.left) and @is_near_zero(gap.right)
}

// Zeros that are further apart than this part of a grid step are separate roots, or a flat one.
const wide_part = 0.7

// Returns true if the gap is most of a grid step, or more. A root that's this wide is `flat`.
pub fn Request.is_wide(self, gap: Gap) -> Bool {
  require @grid_points >= 2

  gap.width() > @part_of_step(wide_part, gap)
}

// Returns true if the gap is too small for the coarsest resolution to see into.
pub fn Request.is_fine(self, gap: Gap) -> Bool {
  require @grid_points >= 2

  gap.width() <= @part_of_step(coarsest_resolution, gap)
}

// A gap that meets several steps goes by the lowest, so one that covers a whole step is always
// wide.
fn Request.part_of_step(self, part: F64, gap: Gap) -> F64 {
  require @grid_points >= 2

  match @spacing {
    :even => part * @high / @gaps() - part * @low / @gaps()
    :ratio => {
      index = @step_around(gap.left.x)
      part * (@grid_point(index + 1) - @grid_point(index))
    }
  }
}

fn Request.gaps(self) -> F64 { F64(@grid_points) - 1.0 }
