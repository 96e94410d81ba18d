// Follows a dip down the stairs that a formula makes if it rounds its input or its output.

part of survey

// A golden section from the lower end closes in on the floor soonest.
fn Survey.input_beside_stair(self, index: Size) -> F64 {
  require index < @samples.size - 1

  (low, high) = @ends_by_height(index)
  @samples[low].x + golden_section * (@samples[high].x - @samples[low].x)
}

// Returns the index of the last sample on this one's stair, or none if it's further than `reach`.
fn Survey.stair_end(self, index: Size, toward: Direction, reach: F64) -> Size? {
  require index < @samples.size
  claim if result is some(end) { end < @samples.size }

  start = @samples[index]
  end = @walk(index, toward, sample => {
    is_one_stair(start, sample) and (sample.x - start.x).abs() <= reach
  })

  next = @samples.get(end + toward.step) else return end
  if is_one_stair(start, next) { none } else { end }
}

// A tilted stair has a dip at one end, and following that would show the next stair's, and so on.
// Returns true if a dip's bottom and this rim are on one narrow stair, which leads on downward.
fn Survey.leads_down(self, bottom: Size, rim: Size) -> Bool {
  require bottom < @samples.size, rim < @samples.size

  if rim == bottom { return false }

  // The walk's first step is onto the rim. It leaves one of the nearby samples to be the next
  // stair.
  (start, outward) = (@samples[bottom], Direction.between(bottom, rim))
  end = @walk(
    rim - outward.step,
    outward,
    sample => is_one_stair(start, sample) and @request.is_fine(Gap.joining(start, sample)),
    nearby_samples - 1,
  )

  next = end + outward.step
  not is_one_stair(start, @samples.get(next) else return false)
    and (@is_lower(next, bottom) or @is_zero(next))
}
