// The terms in which the search's promises are claimed. They use none of the search's own helpers,
// so that one slip can't change both the code and what it's held to.

part of report

pub spec fn Progress.samples(self) -> [Sample] {
  match @outcome {
    :report(report) => report.samples
    :grid_incomplete(samples) => samples
  }
}

pub spec fn Report.is_sorted(self) -> Bool {
  is_in_order(@samples)
    and are_in_order(@roots)
    and (every i in 1..@suspects.size {
      @suspects[i - 1].evidence.low <= @suspects[i].evidence.low
    })
    and every i in 1..@unexamined.size {
      @unexamined[i - 1].evidence.low <= @unexamined[i].evidence.low
    }
}

// No root is listed twice, either.
pub spec fn are_in_order(roots: [Root]) -> Bool {
  every i in 1..roots.size { roots[i - 1].x < roots[i].x }
}

// Each finding shows all of the report's samples that it encloses, and none that the report lacks.
pub spec fn Report.invents_nothing(self) -> Bool {
  (every root in @roots { root.is_drawn_from(@samples) })
    and (every suspect in @suspects { suspect.evidence.is_drawn_from(@samples) })
    and (every stretch in @unexamined { stretch.evidence.is_drawn_from(@samples) })
}

// Each zero is in a root, each infinity in a blowup and each failure in an undefined stretch. Each
// value within tolerance is joined to a root, and each sign change is in a finding.
pub spec fn Report.hides_nothing(self, tolerance: F64) -> Bool {
  (every sample in @samples {
    (if sample.value == 0.0 {
      any root in @roots { root.evidence.encloses(sample, sample) }
    })
      and (if sample.value.abs() == F64.infinity() { has_blowup(@suspects, sample, sample) })
      and (if sample.value.is_nan() { has_undefined(@unexamined, sample) })
  })
    and (every sample in @samples {
      if sample.value.abs() <= tolerance { is_joined_to_root(sample, @roots, @samples, tolerance) }
    })
    and every i in 1..@samples.size { @shows_sign_change(@samples[i - 1], @samples[i], tolerance) }
}

// No sample from this one to some root's x is outside the tolerance.
pub spec fn is_joined_to_root(
  sample: Sample,
  roots: [Root],
  samples: [Sample],
  tolerance: F64,
) -> Bool {
  any root in roots {
    every other in samples {
      if sample.x <= other.x <= root.x or root.x <= other.x <= sample.x {
        other.value.abs() <= tolerance
      }
    }
  }
}

// If these neighbors differ in sign, the right kind of finding encloses them both.
pub spec fn Report.shows_sign_change(self, left: Sample, right: Sample, tolerance: F64) -> Bool {
  if not differ_in_sign(left.value, right.value) { return true }
  if not are_opposite(left.value, right.value) { return has_blowup(@suspects, left, right) }
  if left.value.abs() <= tolerance or right.value.abs() <= tolerance {
    return any root in @roots { root.evidence.encloses(left, right) }
  }

  (any suspect in @suspects { suspect.evidence.encloses(left, right) })
    or any stretch in @unexamined { stretch.evidence.encloses(left, right) }
}

pub spec fn has_blowup(suspects: [Suspect], left: Sample, right: Sample) -> Bool {
  any suspect in suspects {
    suspect.kind is :blowup and suspect.evidence.encloses(left, right)
  }
}

pub spec fn has_undefined(stretches: [Stretch], sample: Sample) -> Bool {
  any stretch in stretches {
    stretch.kind is :undefined and stretch.evidence.encloses(sample, sample)
  }
}

// Wherever neighbors differ in sign, or in whether they failed or overflowed, they're within the
// resolution or have no midpoint, or else the gap is reported as unfinished.
pub spec fn Report.is_narrowed(self, resolution: F64) -> Bool {
  every i in 1..@samples.size {
    (left, right) = (@samples[i - 1], @samples[i])
    if needs_narrowing(left, right, resolution) { has_unfinished(@unexamined, left, right) }
  }
}

pub spec fn Report.is_finished(self) -> Bool {
  every stretch in @unexamined { stretch.kind is :undefined }
}

pub spec fn needs_narrowing(left: Sample, right: Sample, resolution: F64) -> Bool {
  is_boundary = differ_in_sign(left.value, right.value)
    or left.value.is_nan() != right.value.is_nan()
    or left.value.is_finite() != right.value.is_finite()

  is_boundary and right.x - left.x > resolution and left.x < left.x / 2.0 + right.x / 2.0 < right.x
}

pub spec fn has_unfinished(stretches: [Stretch], left: Sample, right: Sample) -> Bool {
  any stretch in stretches {
    stretch.kind is not :undefined and stretch.evidence.encloses(left, right)
  }
}

// The samples bear out what each finding's kind says of it.
pub spec fn Report.has_grounds(self, request: Request) -> Bool {
  (every root in @roots { root.has_grounds(@samples, request) })
    and (every suspect in @suspects { suspect.has_grounds(@samples, request.tolerance) })
    and (every stretch in @unexamined { stretch.has_grounds(@samples) })
}

// All that's inside a root is within tolerance. The signs at its ends tell a crossing from a touch,
// and a flat one stays within tolerance for most of a grid step.
pub spec fn Root.has_grounds(self, samples: [Sample], request: Request) -> Bool {
  (left, right) = @evidence.end_values(samples)
  has_kind = match @kind {
    :crossing => differ_in_sign(left, right)
    :touch => not differ_in_sign(left, right)
    :flat => any first in samples {
      any last in samples { @evidence.is_flat_between(first, last, request) }
    }
  }

  has_kind and @evidence.holds_only(samples, value => value.abs() <= request.tolerance)
}

pub spec fn Evidence.is_flat_between(self, first: Sample, last: Sample, request: Request) -> Bool {
  @encloses(first, last)
    and first.value.abs() <= request.tolerance
    and last.value.abs() <= request.tolerance
    and is_most_of_step(first.x, last.x, request)
}

// On a ratio grid, that's the step in which the stretch begins.
spec fn is_most_of_step(from: F64, to: F64, request: Request) -> Bool {
  steps = F64(request.grid_points) - 1.0
  match request.spacing {
    :even => to - from > 0.7 * request.high / steps - 0.7 * request.low / steps
    :ratio => any index in 0..request.grid_points - 1 {
      request.is_step_around(index, from)
        and to - from > 0.7 * (request.grid_point(index + 1) - request.grid_point(index))
    }
  }
}

// A suspect is one sign change with neither end within tolerance, or else it's a blowup that has
// infinities and nothing else inside it.
pub spec fn Suspect.has_grounds(self, samples: [Sample], tolerance: F64) -> Bool {
  (left, right) = @evidence.end_values(samples)
  is_break = @evidence.is_one_gap(samples)
    and are_opposite(left, right)
    and not (left.abs() <= tolerance or right.abs() <= tolerance)

  match @kind {
    :jump => is_break
    :blowup => is_break or @evidence.holds_only(samples, value => value.abs() == F64.infinity())
  }
}

pub spec fn Stretch.has_grounds(self, samples: [Sample]) -> Bool {
  (left, right) = @evidence.end_values(samples)
  match @kind {
    :undefined => @evidence.holds_only(samples, value => value.is_nan())
    :unfinished_sign_change => @evidence.is_one_gap(samples) and are_opposite(left, right)
    :unfinished_gap => @evidence.is_one_gap(samples) and not are_opposite(left, right)
    :unfinished_dip => any bottom in samples { @evidence.is_dip_at(bottom, samples) }
  }
}

// The bottom has no company but the ends, and a finite end is further from zero on the same side.
pub spec fn Evidence.is_dip_at(self, bottom: Sample, samples: [Sample]) -> Bool {
  @encloses(bottom, bottom)
    and bottom.value.is_finite()
    and bottom.value != 0.0
    and every other in samples {
      if @encloses(other, other) and other.x != bottom.x {
        not @surrounds(other)
          and if other.value.is_finite() {
            0.0 < bottom.value < other.value or other.value < bottom.value < 0.0
          }
      }
    }
}

// Some value from `low` to `high` passes the test, and so do all that are strictly between them.
spec fn Evidence.holds_only(self, samples: [Sample], passes: fn(F64) -> Bool) -> Bool {
  (any sample in samples { @encloses(sample, sample) and passes(sample.value) })
    and every sample in samples {
      if @surrounds(sample) { passes(sample.value) }
    }
}

// The ends are neighboring samples.
spec fn Evidence.is_one_gap(self, samples: [Sample]) -> Bool {
  @low < @high and every sample in samples { not @surrounds(sample) }
}

spec fn Evidence.surrounds(self, sample: Sample) -> Bool { @low < sample.x < @high }

pub spec fn Evidence.end_values(self, samples: [Sample]) -> (F64, F64) {
  (value_at(samples, @low), value_at(samples, @high))
}

spec fn value_at(samples: [Sample], x: F64) -> F64 {
  index = samples.find_where(sample => sample.x == x) else return F64.nan()
  samples[index].value
}

spec fn are_opposite(a: F64, b: F64) -> Bool {
  a.is_finite() and b.is_finite() and differ_in_sign(a, b)
}

spec fn differ_in_sign(a: F64, b: F64) -> Bool { a < 0.0 < b or b < 0.0 < a }

pub spec fn Evidence.encloses(self, left: Sample, right: Sample) -> Bool {
  @low <= left.x and right.x <= @high
}

pub spec fn Root.is_drawn_from(self, samples: [Sample]) -> Bool {
  is_among(Sample { x: @x, value: @value }, samples)
    and @evidence.low <= @x <= @evidence.high
    and @evidence.is_drawn_from(samples)
}

// Both ends were tried, and the evidence shows them and all that's between them, in order.
pub spec fn Evidence.is_drawn_from(self, samples: [Sample]) -> Bool {
  @low <= @high
    and has_input(samples, @low)
    and has_input(samples, @high)
    and is_in_order(@samples)
    and (every sample in @samples { is_among(sample, samples) })
    and every sample in samples {
      if @encloses(sample, sample) { is_among(sample, @samples) }
    }
}
