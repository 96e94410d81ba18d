// What a search returns, and the terms in which its promises are claimed.

import ./sample { Sample, is_among }

// What a search found. Each list is in order of x.
pub data Report {
  roots: List<Root>,
  suspects: List<Suspect>,
  unexamined: List<Stretch>,
  // Every call of the formula.
  samples: List<Sample>,
}

// Where a finding is, and the samples that support it.
pub data Evidence {
  // The finding lies between these two inputs, which were both tried.
  low: F64,
  high: F64,
  // All the samples from `low` to `high`. A suspect also has the nearest few on each side, which
  // show whether the values level off or grow.
  samples: List<Sample>,
}

// An input at which the formula's value is within tolerance of zero.
pub data Root { kind: RootKind, x: F64, value: F64, evidence: Evidence }

pub type RootKind =
  // The sign changes there.
  | crossing
  // The sign isn't seen to differ on its two sides, as at a double root or an end of the range.
  | touch
  // The samples stay within tolerance for about a step of the grid or more, and x is one of them.
  | flat

// A place where the formula seems to break.
pub data Suspect { kind: SuspectKind, evidence: Evidence }

pub type SuspectKind =
  // The sign changes, but the values level off without coming within tolerance of zero.
  | jump
  // The value is infinite, or else the sign changes and the values keep growing on the way there.
  | blowup

// A stretch that the search couldn't examine, which may hide anything.
pub data Stretch { kind: StretchKind, evidence: Evidence }

pub type StretchKind =
  // The formula failed at each input that was tried there.
  | undefined
  // The budget ran out while narrowing a sign change, so it may be a root, a jump or a pole.
  | unfinished_sign_change
  // The budget ran out before a dip was shown to reach zero or to stay clear of it.
  | unfinished_dip
  // The budget ran out before the search could see what lies between two samples, such as where an
  // undefined stretch ends.
  | unfinished_gap

// Every sample that the findings show is one of the report's own.
pub spec fn Report.invents_nothing(self) -> Bool {
  (every root in @roots { root.is_drawn_from(@samples) })
    and (every suspect in @suspects { suspect.evidence.is_drawn_from(@samples) })
    and (every stretch in @unexamined { stretch.evidence.is_drawn_from(@samples) })
}

// Each zero is in a root, each infinity in a blowup and each failure in an undefined stretch, and
// each sign change between finite neighbors is in a finding of some kind.
pub spec fn Report.hides_nothing(self) -> Bool {
  (every sample in @samples {
    (if sample.value == 0.0 {
      any root in @roots { root.evidence.encloses(sample, sample) }
    })
      and (if sample.value.abs() == F64.infinity() { has_blowup(@suspects, sample) })
      and (if sample.value.is_nan() { has_undefined(@unexamined, sample) })
  })
    and every i in 1..@samples.size {
      (left, right) = (@samples[i - 1], @samples[i])
      if are_opposite(left.value, right.value) {
        (any root in @roots { root.evidence.encloses(left, right) })
          or (any suspect in @suspects { suspect.evidence.encloses(left, right) })
          or (any stretch in @unexamined { stretch.evidence.encloses(left, right) })
      }
    }
}

pub spec fn has_blowup(suspects: [Suspect], sample: Sample) -> Bool {
  any suspect in suspects {
    suspect.kind is :blowup and suspect.evidence.encloses(sample, sample)
  }
}

pub spec fn has_undefined(stretches: [Stretch], sample: Sample) -> Bool {
  any stretch in stretches {
    stretch.kind is :undefined and stretch.evidence.encloses(sample, sample)
  }
}

spec fn are_opposite(a: F64, b: F64) -> Bool {
  a.is_finite() and b.is_finite() and (a < 0.0 < b or b < 0.0 < a)
}

pub spec fn Evidence.encloses(self, left: Sample, right: Sample) -> Bool {
  @low <= left.x and right.x <= @high
}

pub spec fn Root.is_drawn_from(self, samples: [Sample]) -> Bool {
  is_among(Sample { x: @x, value: @value }, samples) and @evidence.is_drawn_from(samples)
}

pub spec fn Evidence.is_drawn_from(self, samples: [Sample]) -> Bool {
  every sample in @samples { is_among(sample, samples) }
}
