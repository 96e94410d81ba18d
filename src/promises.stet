// The terms in which the search's promises are claimed. They use none of the search's own helpers,
// so that one slip can't change both the code and what it's held to.

part of report

pub spec fn Report.is_sorted(self) -> Bool {
  is_in_order(@samples)
    and are_in_order(@roots)
    and (every i in 1..@suspects.size {
      @suspects[i - 1].evidence.low <= @suspects[i].evidence.low
    })
    and every i in 1..@unexamined.size {
      @unexamined[i - 1].evidence.low <= @unexamined[i].evidence.low
    }
}

// No root is listed twice, either.
pub spec fn are_in_order(roots: [Root]) -> Bool {
  every i in 1..roots.size { roots[i - 1].x < roots[i].x }
}

// Each finding shows all of the report's samples that it encloses, and none that the report lacks.
pub spec fn Report.invents_nothing(self) -> Bool {
  (every root in @roots { root.is_drawn_from(@samples) })
    and (every suspect in @suspects { suspect.evidence.is_drawn_from(@samples) })
    and (every stretch in @unexamined { stretch.evidence.is_drawn_from(@samples) })
}

// Each zero is in a root, each infinity in a blowup and each failure in an undefined stretch, and
// each sign change between finite neighbors is in a finding of some kind.
pub spec fn Report.hides_nothing(self) -> Bool {
  (every sample in @samples {
    (if sample.value == 0.0 {
      any root in @roots { root.evidence.encloses(sample, sample) }
    })
      and (if sample.value.abs() == F64.infinity() { has_blowup(@suspects, sample) })
      and (if sample.value.is_nan() { has_undefined(@unexamined, sample) })
  })
    and every i in 1..@samples.size {
      (left, right) = (@samples[i - 1], @samples[i])
      if are_opposite(left.value, right.value) {
        (any root in @roots { root.evidence.encloses(left, right) })
          or (any suspect in @suspects { suspect.evidence.encloses(left, right) })
          or (any stretch in @unexamined { stretch.evidence.encloses(left, right) })
      }
    }
}

pub spec fn has_blowup(suspects: [Suspect], sample: Sample) -> Bool {
  any suspect in suspects {
    suspect.kind is :blowup and suspect.evidence.encloses(sample, sample)
  }
}

pub spec fn has_undefined(stretches: [Stretch], sample: Sample) -> Bool {
  any stretch in stretches {
    stretch.kind is :undefined and stretch.evidence.encloses(sample, sample)
  }
}

spec fn are_opposite(a: F64, b: F64) -> Bool {
  a.is_finite() and b.is_finite() and (a < 0.0 < b or b < 0.0 < a)
}

pub spec fn Evidence.encloses(self, left: Sample, right: Sample) -> Bool {
  @low <= left.x and right.x <= @high
}

pub spec fn Root.is_drawn_from(self, samples: [Sample]) -> Bool {
  is_among(Sample { x: @x, value: @value }, samples)
    and @evidence.low <= @x <= @evidence.high
    and @evidence.is_drawn_from(samples)
}

// Both ends were tried, and the evidence shows them and all that's between them, in order.
pub spec fn Evidence.is_drawn_from(self, samples: [Sample]) -> Bool {
  @low <= @high
    and has_input(samples, @low)
    and has_input(samples, @high)
    and is_in_order(@samples)
    and (every sample in @samples { is_among(sample, samples) })
    and every sample in samples {
      if @encloses(sample, sample) { is_among(sample, @samples) }
    }
}
