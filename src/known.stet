// The samples that the caller already has.

import ./request { BadRequest, Request }
import ./sample { Sample, is_in_order }

// Those that are in the range, in order and without repeats.
pub type Known { request: Request, pub readonly samples: List<Sample> }
  claim is_in_order(@samples)

pub fn Known.new(request: Request, given: [Sample]) -> Known fails BadRequest {
  if given.any(sample => not sample.x.is_finite()) { fail :bad_known_input }

  in_range = given.filter(sample => request.low <= sample.x <= request.high)
  var samples = List<Sample>()
  for sample in in_range.sorted_by(sample => sample.x) {
    if samples.last() is some(last) and last.x == sample.x {
      if not is_same_answer(last.value, sample.value) { fail :conflicting_samples }
    } else {
      samples.push(sample)
    }
  }

  Known { request, samples }
}

fn is_same_answer(a: F64, b: F64) -> Bool { a == b or (a.is_nan() and b.is_nan()) }

// Returns true if this point of the grid needs no call.
pub fn Known.has_grid_point(self, index: Int) -> Bool {
  require 0 <= index < @request.grid_points

  if @samples.is_empty() { return false }

  x = @request.grid_point(index)
  reach = if index == 0 or index == @request.grid_points - 1 { 0.0 } else { @request.grid_slack() }
  above = @samples.partition_point(sample => sample.x < x)
  (@samples.get(above) is some(next) and next.x - x <= reach)
    or (@samples.get(above - 1) is some(previous) and x - previous.x <= reach)
}

// Returns true if the budget has a call for each grid point that isn't known. It only counts as far
// as it has to, since the grid may be huge.
pub fn Known.leaves_affordable_grid(self) -> Bool {
  if @request.budget >= @request.grid_points { return true }
  if @request.budget < 0 or @samples.is_empty() { return false }

  var left = @request.budget
  for index in 0..@request.grid_points {
    if @has_grid_point(index) { continue }
    if left == 0 { return false }
    left -= 1
  }

  true
}
