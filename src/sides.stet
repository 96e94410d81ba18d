// Gathers the samples on one side of a narrow place, for `trend` to judge.

part of survey

// Which samples to go by. A tie would look level, so most readings take one from each set of twins
// or each stair. `reach` is how many samples or sets of twins to look at, if there's a limit.
pub table Reading | skips_twins: Bool | stairs: StairRule | reach: Size? {
  // For a suspect's kind, which goes by the samples that its evidence shows.
  each_sample     | false             | :keep_all         | none
  // For whether to narrow a sign change or an edge past the resolution.
  past_twins      | true              | :keep_all         | none
  // For whether to narrow a dip past the resolution.
  down_stairs     | true              | :keep_nearest     | some(nearby_samples)
  // For a suspect that may be a pole whose input is rounded.
  up_stairs       | false             | :keep_furthest    | none
}

// Which of the samples on one stair to keep.
pub type StairRule = keep_all | keep_nearest | keep_furthest

// `samples` leads away from the place. The last one that was looked at is `depth` from the first.
pub data Side { samples: List<Sample>, depth: Size }

// Returns the trends on the left and the right of the place between two samples.
pub fn Survey.trends(self, first: Size, last: Size, reading: Reading) -> [Trend; 2] {
  require first < @samples.size, last < @samples.size

  [
    trend(@side(first, last, reading).samples, @samples[last].x),
    trend(@side(last, first, reading).samples, @samples[first].x),
  ]
}

// Starts at one end of the place, and stops once it has enough or the kind of value changes.
pub fn Survey.side(self, end: Size, far_end: Size, reading: Reading) -> Side {
  require end < @samples.size, far_end < @samples.size

  outward = Direction.between(far_end, end)
  var kept = List<Sample>(), last = end, at: Int = end
  kept.reserve(steps_to_judge + 1)
  for _ in 0..(reading.reach else @samples.size) {
    sample = @samples.get(at) else break
    if sample.region() != @samples[end].region() { break }

    last = at
    reading.stairs.add(sample, edit kept)
    if kept.size > steps_to_judge { break }

    if reading.skips_twins { at = @last_twin(last, outward, @samples[far_end]) }
    at += outward.step
  }

  Side { samples: kept, depth: (last - end).abs() }
}

fn StairRule.add(self, sample: Sample, edit kept: List<Sample>) {
  if self is not :keep_all and edit kept.last() is some(stair) and is_one_stair(stair, sample) {
    if self is :keep_furthest { stair = sample }
  } else {
    kept.push(sample)
  }
}
