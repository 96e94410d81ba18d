// Walks outward from a sample, which is how each rule sees what lies around one.

part of survey

// `step` leads from one sample's index to the next.
table Direction | step: Int {
  left          | -1
  right         | 1
}

fn Direction.between(from: Int, to: Int) -> Direction {
  if to < from { :left } else { :right }
}

// A rule that looks for ripples, zeros, crests or stairs around a sample goes this many samples
// each way at most, so that judging every sample doesn't take quadratic time.
const nearby_samples = 32

// Goes on from a sample while the next one passes the test, for at most `limit` steps. Returns the
// index that it gets to.
inline fn Survey.walk(
  self,
  start: Size,
  toward: Direction,
  passes: fn(Sample) -> Bool,
  limit: Size? = none,
) -> Size {
  require start < @samples.size
  claim result < @samples.size
  claim if limit is some(steps) { start - steps <= result <= start + steps }

  var end = start
  for _ in 0..(limit else @samples.size) {
    next = end + toward.step
    if not passes(@samples.get(next) else break) { break }
    end = next
  }

  end
}

// Returns the samples from one index to another, with both ends, in order of x.
fn Survey.between(self, one: Size, other: Size) -> [Sample] {
  require one < @samples.size, other < @samples.size

  @samples[min(one, other)..=max(one, other)]
}
