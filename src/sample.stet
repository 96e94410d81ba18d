// The formula's answers, alone and in pairs.

// What the formula gave for the input `x`. The value is NaN where the formula failed.
pub data Sample { x: F64, value: F64 }

// The kinds of value. Something is to be found wherever the kind changes.
pub type Region = undefined | minus_infinity | negative | zero | positive | plus_infinity

pub fn Sample.region(self) -> Region {
  if @value.is_nan() { return :undefined }
  if @value == 0.0 { return :zero }
  if @value.is_finite() {
    return if @value < 0.0 { :negative } else { :positive }
  }

  if @value < 0.0 { :minus_infinity } else { :plus_infinity }
}

// Returns true if the value is finite and isn't zero.
pub fn Sample.is_ordinary(self) -> Bool { @region() is :negative | :positive }

// Returns the value's distance from zero.
pub fn Sample.height(self) -> F64 { @value.abs() }

// Values that differ by no more than this part are one stair, since other terms may tilt it.
const stair_tilt = 1e-4

pub fn is_one_stair(a: Sample, b: Sample) -> Bool {
  (a.value - b.value).abs() <= stair_tilt * a.height()
}

// Unlike `has`, this takes a NaN to be the same as itself.
pub spec fn is_among(sample: Sample, samples: [Sample]) -> Bool {
  any other in samples { identical(other, sample) }
}

pub spec fn has_input(samples: [Sample], x: F64) -> Bool {
  any sample in samples { sample.x == x }
}

// The input lies between two of the samples, and isn't one itself.
pub spec fn is_untried(x: F64, samples: [Sample]) -> Bool {
  not has_input(samples, x)
    and (any sample in samples { sample.x < x })
    and any sample in samples { x < sample.x }
}

// Each sample has a greater x than those before it.
pub spec fn is_in_order(samples: [Sample]) -> Bool {
  every j in 0..samples.size {
    every i in 0..j { samples[i].x < samples[j].x }
  }
}

pub spec fn has_no_repeats(samples: [Sample]) -> Bool {
  every j in 0..samples.size {
    every i in 0..j { samples[i].x != samples[j].x }
  }
}

// The interval between two samples. `left` has the smaller x.
pub data Gap { left: Sample, right: Sample }

pub fn Gap.joining(a: Sample, b: Sample) -> Gap {
  if a.x < b.x { Gap { left: a, right: b } } else { Gap { left: b, right: a } }
}

// This is infinite if the gap is wider than the largest double.
pub fn Gap.width(self) -> F64 { @right.x - @left.x }

pub fn Gap.middle(self) -> F64 { @left.x / 2.0 + @right.x / 2.0 }

pub fn Gap.has(self, x: F64) -> Bool { @left.x < x < @right.x }

// Returns false if the ends are neighboring doubles.
pub fn Gap.has_room(self) -> Bool { @has(@middle()) }

// The ends are neighbors among the samples.
pub spec fn Gap.is_open_in(self, samples: [Sample]) -> Bool {
  has_input(samples, @left.x)
    and has_input(samples, @right.x)
    and every sample in samples { not @has(sample.x) }
}

// Returns `x`, unless rounding or overflow has put it outside the gap.
pub fn Gap.inside(self, x: F64) -> F64 {
  if @has(x) { x } else { @middle() }
}

// Returns true if one end is negative, the other is positive, and both are finite.
pub fn Gap.changes_sign(self) -> Bool {
  (@left.region(), @right.region()) is (:negative, :positive) | (:positive, :negative)
}

// Returns true if both ends are negative or both are positive, and both are finite.
pub fn Gap.keeps_sign(self) -> Bool {
  (a, b) = (@left.value, @right.value)
  a.is_finite() and b.is_finite() and ((a > 0.0 and b > 0.0) or (a < 0.0 and b < 0.0))
}

// Unlike `changes_sign`, this counts the sign of an infinity.
pub fn Gap.has_opposite_signs(self) -> Bool {
  @left.value < 0.0 < @right.value or @right.value < 0.0 < @left.value
}

// Returns the end whose value is nearer to zero.
pub fn Gap.best(self) -> Sample {
  if @right.height() < @left.height() or @left.value.is_nan() { @right } else { @left }
}
