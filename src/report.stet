// Turns the final samples into findings.

import ./sample { Gap, Sample, is_among }
import ./survey { Survey }
import ./trend { steps_to_judge }

// What a search found. Each list is in order of x.
pub data Report {
  roots: List<Root>,
  suspects: List<Suspect>,
  unexamined: List<Stretch>,
  // Every call of the formula.
  samples: List<Sample>,
}

// Where a finding is, and the samples that support it.
pub data Evidence {
  // The finding lies between these two inputs, which were both tried.
  low: F64,
  high: F64,
  // All the samples from `low` to `high`. A suspect also has the nearest few on each side, which
  // show whether the values level off or grow.
  samples: List<Sample>,
}

// An input at which the formula's value is within tolerance of zero.
pub data Root { kind: RootKind, x: F64, value: F64, evidence: Evidence }

pub type RootKind =
  // The sign changes there.
  | crossing
  // The sign isn't seen to differ on its two sides, as at a double root or an end of the range.
  | touch
  // The samples stay within tolerance for about a step of the grid or more, and x is one of them.
  | flat

// A place where the formula seems to break.
pub data Suspect { kind: SuspectKind, evidence: Evidence }

pub type SuspectKind =
  // The sign changes, but the values level off without coming within tolerance of zero.
  | jump
  // The value is infinite, or else the sign changes and the values keep growing on the way there.
  | blowup

// A stretch that the search couldn't examine, which may hide anything.
pub data Stretch { kind: StretchKind, evidence: Evidence }

pub type StretchKind =
  // The formula failed at each input that was tried there.
  | undefined
  // The budget ran out while narrowing a sign change, so it may be a root, a jump or a pole.
  | unfinished_sign_change
  // The budget ran out before a dip was shown to reach zero or to stay clear of it.
  | unfinished_dip
  // The budget ran out before the search could see what lies between two samples, such as where an
  // undefined stretch ends.
  | unfinished_gap

// Every sample that the findings show is one of the report's own.
pub spec fn Report.invents_nothing(self) -> Bool {
  (every root in @roots { root.is_drawn_from(@samples) })
    and (every suspect in @suspects { suspect.evidence.is_drawn_from(@samples) })
    and (every stretch in @unexamined { stretch.evidence.is_drawn_from(@samples) })
}

// Each zero is in a root, each infinity in a blowup and each failure in an undefined stretch, and
// each sign change between finite neighbors is in a finding of some kind.
pub spec fn Report.hides_nothing(self) -> Bool {
  (every sample in @samples {
    (if sample.value == 0.0 {
      any root in @roots { root.evidence.encloses(sample, sample) }
    })
      and (if sample.value.abs() == F64.infinity() { has_blowup(@suspects, sample) })
      and (if sample.value.is_nan() { has_undefined(@unexamined, sample) })
  })
    and every i in 1..@samples.size {
      (left, right) = (@samples[i - 1], @samples[i])
      if are_opposite(left.value, right.value) {
        (any root in @roots { root.evidence.encloses(left, right) })
          or (any suspect in @suspects { suspect.evidence.encloses(left, right) })
          or (any stretch in @unexamined { stretch.evidence.encloses(left, right) })
      }
    }
}

spec fn has_blowup(suspects: [Suspect], sample: Sample) -> Bool {
  any suspect in suspects {
    suspect.kind is :blowup and suspect.evidence.encloses(sample, sample)
  }
}

spec fn has_undefined(stretches: [Stretch], sample: Sample) -> Bool {
  any stretch in stretches {
    stretch.kind is :undefined and stretch.evidence.encloses(sample, sample)
  }
}

spec fn are_opposite(a: F64, b: F64) -> Bool {
  a.is_finite() and b.is_finite() and (a < 0.0 < b or b < 0.0 < a)
}

spec fn Evidence.encloses(self, left: Sample, right: Sample) -> Bool {
  @low <= left.x and right.x <= @high
}

spec fn Root.is_drawn_from(self, samples: [Sample]) -> Bool {
  is_among(Sample { x: @x, value: @value }, samples) and @evidence.is_drawn_from(samples)
}

spec fn Evidence.is_drawn_from(self, samples: [Sample]) -> Bool {
  every sample in @samples { is_among(sample, samples) }
}

pub fn Report.of(survey: Survey) -> Report {
  claim identical(result.samples, survey.samples) and result.invents_nothing()
  claim if survey.request.tolerance >= 0.0 { result.hides_nothing() }
  claim every root in result.roots { root.value.abs() <= survey.request.tolerance }

  var suspects = breaks(survey) + infinities(survey)
  suspects.sort_by(suspect => suspect.evidence.low)

  var unexamined = failures(survey) + unfinished(survey)
  unexamined.sort_by(stretch => stretch.evidence.low)

  Report { roots: find_roots(survey), suspects, unexamined, samples: survey.samples }
}

fn find_roots(survey: Survey) -> List<Root> {
  claim every root in result { root.value.abs() <= survey.request.tolerance }
  claim every root in result { root.is_drawn_from(survey.samples) }
  claim every index in 0..survey.samples.size { has_root_if_due(survey, result, index) }

  var roots = List<Root>()
  bands = runs(survey, sample => survey.request.is_near_zero(sample))
  for done, band in bands {
    invariant every earlier in bands[..done] {
      every index in earlier.first..=earlier.last { has_root_if_due(survey, roots, index) }
    }

    roots.append(roots_in(survey, band))
  }

  roots
}

// Returns the roots in a run of samples that are all within tolerance.
fn roots_in(survey: Survey, band: Run) -> List<Root> {
  require band.last < survey.samples.size
  proved require every index in band.first..=band.last {
    survey.request.is_near_zero(survey.samples[index])
  }

  claim every root in result { root.value.abs() <= survey.request.tolerance }
  claim every root in result { root.is_drawn_from(survey.samples) }
  claim every index in band.first..=band.last { has_root_if_due(survey, result, index) }

  clusters = clusters_in(survey, band)
  if clusters.is_empty() { return [root_in(survey, band, widen(survey, band, 1))] }
  clusters.map(cluster => root_in(survey, cluster, enclose(survey, cluster)))
}

// If the sample reaches zero within tolerance, some root encloses it and the sign changes beside
// it.
spec fn has_root_if_due(survey: Survey, roots: [Root], index: Int) -> Bool {
  if 0 <= index < survey.samples.size
      and survey.request.is_near_zero(survey.samples[index])
      and reaches_zero(survey, index) {
    first = if meets_zero(survey, index - 1) { index - 1 } else { index }
    last = if meets_zero(survey, index) { index + 1 } else { index }
    any root in roots {
      root.evidence.encloses(survey.samples[first], survey.samples[last])
    }
  }
}

// Groups the exact zeros and the sign changes in a run of samples that are all within tolerance.
// Those that are close together are one root, because rounding alone makes several out of a double
// root.
fn clusters_in(survey: Survey, band: Run) -> List<Run> {
  require band.last < survey.samples.size
  claim every cluster in result { band.first <= cluster.first and cluster.last <= band.last }
  claim every index in band.first..=band.last {
    if reaches_zero(survey, index) { is_in_any(result, index) }
  }

  var clusters = List<Run>()
  for index in band.first..band.last + 1 {
    invariant every cluster in clusters { band.first <= cluster.first and cluster.last < index }
    invariant every earlier in band.first..index {
      if reaches_zero(survey, earlier) { is_in_any(clusters, earlier) }
    }

    if not reaches_zero(survey, index) { continue }

    if edit clusters.last() is some(cluster)
        and not is_wide(survey, Run { first: cluster.last, last: index }) {
      cluster.last = index
    } else {
      clusters.push(Run { first: index, last: index })
    }
  }

  clusters
}

// Returns true if the sample is an exact zero, or the better end of a sign change.
fn reaches_zero(survey: Survey, index: Size) -> Bool {
  require index < survey.samples.size

  sample = survey.samples[index]
  sample.value == 0.0 or [index - 1, index].any(gap_index => {
    survey.gap(gap_index) is some(gap) and gap.changes_sign() and gap.best().x == sample.x
  })
}

// Adds the sample on each side of a cluster, unless the cluster's own end is on the far side of its
// zero.
fn enclose(survey: Survey, cluster: Run) -> Run {
  Run {
    first: if meets_zero(survey, cluster.first - 1) { cluster.first - 1 } else { cluster.first },
    last: if meets_zero(survey, cluster.last) { cluster.last + 1 } else { cluster.last },
  }
}

fn meets_zero(survey: Survey, gap_index: Int) -> Bool {
  survey.gap(gap_index) is some(gap) and (gap.changes_sign() or gap.best().value == 0.0)
}

// Makes a root of the best sample in `core`. Of samples that are as good, it takes the most
// central.
fn root_in(survey: Survey, core: Run, place: Run) -> Root {
  require core.last < survey.samples.size, place.last < survey.samples.size
  claim result.is_drawn_from(survey.samples)
  claim result.evidence.encloses(survey.samples[place.first], survey.samples[place.last])
  claim any index in core.first..=core.last { identical(result.value, survey.samples[index].value) }

  middle = ends(survey, core).middle()
  var best = survey.samples[core.first]
  for sample in survey.samples[core.first..=core.last] {
    if (sample.height(), (sample.x - middle).abs()) < (best.height(), (best.x - middle).abs()) {
      best = sample
    }
  }

  kind: RootKind = if is_wide(survey, core) {
    :flat
  } else if ends(survey, place).changes_sign() {
    :crossing
  } else {
    :touch
  }

  Root { kind, x: best.x, value: best.value, evidence: evidence(survey, place) }
}

fn is_wide(survey: Survey, run: Run) -> Bool {
  require run.last < survey.samples.size

  survey.request.is_wide(ends(survey, run).width())
}

// Returns the sign changes that are settled, and aren't roots.
fn breaks(survey: Survey) -> List<Suspect> {
  claim every suspect in result { suspect.evidence.is_drawn_from(survey.samples) }
  claim every index in 0..survey.samples.size { has_break_if_due(survey, result, index) }

  var suspects = List<Suspect>()
  for index in 0..survey.samples.size {
    invariant every earlier in 0..index { has_break_if_due(survey, suspects, earlier) }

    gap = survey.gap(index) else continue
    if not gap.changes_sign() or survey.request.is_near_zero(gap.best()) { continue }
    if survey.gap_lead(index) is not none { continue }

    suspects.push(Suspect {
      kind: if survey.trends(index, index + 1).has(:blowing_up) { :blowup } else { :jump },
      evidence: evidence(survey, Run { first: index, last: index + 1 }, steps_to_judge),
    })
  }

  suspects
}

spec fn has_break_if_due(survey: Survey, suspects: [Suspect], index: Size) -> Bool {
  if survey.gap(index) is some(gap)
      and gap.changes_sign()
      and not survey.request.is_near_zero(gap.best())
      and survey.gap_lead(index) is none {
    any suspect in suspects { suspect.evidence.encloses(gap.left, gap.right) }
  }
}

fn infinities(survey: Survey) -> List<Suspect> {
  claim every sample in survey.samples {
    if sample.value.abs() == F64.infinity() { has_blowup(result, sample) }
  }

  claim every suspect in result { suspect.evidence.is_drawn_from(survey.samples) }

  runs(survey, sample => sample.region() is :minus_infinity | :plus_infinity).map(run => {
    Suspect { kind: :blowup, evidence: evidence(survey, widen(survey, run, 1), steps_to_judge) }
  })
}

fn failures(survey: Survey) -> List<Stretch> {
  claim every sample in survey.samples {
    if sample.value.is_nan() { has_undefined(result, sample) }
  }

  claim every stretch in result { stretch.evidence.is_drawn_from(survey.samples) }

  runs(survey, sample => sample.value.is_nan()).map(run => {
    Stretch { kind: :undefined, evidence: evidence(survey, widen(survey, run, 1)) }
  })
}

// Returns the leads that were left when the budget ran out.
fn unfinished(survey: Survey) -> List<Stretch> {
  claim every stretch in result { stretch.evidence.is_drawn_from(survey.samples) }
  claim every index in 0..survey.samples.size { has_stretch_if_due(survey, result, index) }

  var stretches = List<Stretch>()
  for index in 0..survey.samples.size {
    invariant every earlier in 0..index { has_stretch_if_due(survey, stretches, earlier) }

    here = Run { first: index, last: index }
    if survey.suspicious_dip(index) is not none {
      stretches.push(Stretch {
        kind: :unfinished_dip,
        evidence: evidence(survey, widen(survey, here, 1)),
      })
    }

    lead = survey.gap_lead(index) else continue
    stretches.push(Stretch {
      kind: if lead is :sign_change(_) { :unfinished_sign_change } else { :unfinished_gap },
      evidence: evidence(survey, Run { first: index, last: index + 1 }),
    })
  }

  stretches
}

spec fn has_stretch_if_due(survey: Survey, stretches: [Stretch], index: Size) -> Bool {
  if survey.gap(index) is some(gap) and survey.gap_lead(index) is not none {
    any stretch in stretches { stretch.evidence.encloses(gap.left, gap.right) }
  }
}

// The indexes of some consecutive samples.
data Run { first: Size, last: Size } where first <= last

spec fn is_in_any(runs: [Run], index: Int) -> Bool {
  any run in runs { run.first <= index <= run.last }
}

// Returns the longest runs of samples that pass the test.
fn runs(survey: Survey, belongs: fn(Sample) -> Bool) -> List<Run> {
  claim every run in result { run.last < survey.samples.size }
  claim every run in result {
    every index in run.first..=run.last { belongs(survey.samples[index]) }
  }

  claim every index, sample in survey.samples {
    if belongs(sample) { is_in_any(result, index) }
  }

  var found = List<Run>(), first = 0
  for index, sample in survey.samples {
    invariant every earlier in first..index { belongs(survey.samples[earlier]) }
    invariant every earlier in 0..index {
      if belongs(survey.samples[earlier]) {
        is_in_any(found, earlier)
          or (first <= earlier and index < survey.samples.size and belongs(survey.samples[index]))
      }
    }

    if not belongs(sample) {
      first = index + 1
    } else if not (survey.samples.get(index + 1) is some(next) and belongs(next)) {
      found.push(Run { first, last: index })
    }
  }

  found
}

// Adds some samples on each side of a run, as far as the range allows.
fn widen(survey: Survey, run: Run, margin: u8) -> Run {
  require run.last < survey.samples.size

  Run { first: max(run.first - margin, 0), last: min(run.last + margin, survey.samples.size - 1) }
}

fn ends(survey: Survey, run: Run) -> Gap {
  require run.last < survey.samples.size

  Gap { left: survey.samples[run.first], right: survey.samples[run.last] }
}

fn evidence(survey: Survey, place: Run, margin: u8 = 0) -> Evidence {
  require place.last < survey.samples.size
  claim result.is_drawn_from(survey.samples)
  claim result.encloses(survey.samples[place.first], survey.samples[place.last])

  shown = widen(survey, place, margin)
  Evidence {
    low: survey.samples[place.first].x,
    high: survey.samples[place.last].x,
    samples: survey.samples[shown.first..=shown.last],
  }
}
