// Turns the final samples into findings.

import ./blowup { samples_showing_blowup }
import ./report { Report, Stretch, Suspect, has_blowup, has_undefined, has_unfinished }
import ./root_findings { find_roots }
import ./runs { Run, evidence, find_runs, widen }
import ./survey { Survey }
import ./trend { steps_to_judge }

pub fn report_on(survey: Survey) -> Report {
  claim identical(result.samples, survey.samples) and result.invents_nothing()
  claim if survey.request.tolerance >= 0.0 { result.hides_nothing(survey.request.tolerance) }
  claim every root in result.roots { root.value.abs() <= survey.request.tolerance }
  claim result.has_grounds(survey.request)
  claim if survey.request.tolerance.is_finite() { result.is_narrowed(survey.request.resolution) }
  claim if survey.is_settled() { result.is_finished() }
  claim result.is_sorted()

  var suspects = breaks(survey) + infinities(survey)
  suspects.sort_by(suspect => suspect.evidence.low)

  var unexamined = failures(survey) + unfinished(survey)
  unexamined.sort_by(stretch => stretch.evidence.low)

  // The better end of a sign change is the one that's due a root. Without this the proof is slow.
  roots = find_roots(survey)
  prove every index in 0..survey.samples.size {
    if survey.gap(index) is some(gap)
        and gap.changes_sign()
        and survey.request.is_near_zero(gap.best()) {
      any root in roots { root.evidence.encloses(gap.left, gap.right) }
    }
  }

  Report { roots, suspects, unexamined, samples: survey.samples }
}

// Returns the sign changes that are settled, and aren't roots.
fn breaks(survey: Survey) -> List<Suspect> {
  claim every suspect in result { suspect.evidence.is_drawn_from(survey.samples) }
  claim every suspect in result {
    suspect.has_grounds(survey.samples, survey.request.tolerance)
  }

  claim every index in 0..survey.samples.size { has_break_if_due(survey, result, index) }

  var suspects = List<Suspect>()
  for index in 0..survey.samples.size {
    // Without this and the step below, the proof is slow and only just passes.
    invariant every earlier in 0..index { has_break_if_due(survey, suspects, earlier) }

    gap = survey.gap(index) else continue
    if not gap.changes_sign() or survey.request.is_near_zero(gap.best()) { continue }
    if survey.gap_lead(index) is not none { continue }

    margin = samples_showing_blowup(survey, index)
    around = evidence(survey, Run { first: index, last: index + 1 }, margin else steps_to_judge)
    prove around.encloses(gap.left, gap.right)
    suspects.push(Suspect { kind: if margin is none { :jump } else { :blowup }, evidence: around })
  }

  suspects
}

spec fn has_break_if_due(survey: Survey, suspects: [Suspect], index: Size) -> Bool {
  if survey.gap(index) is some(gap)
      and gap.changes_sign()
      and not survey.request.is_near_zero(gap.best())
      and survey.gap_lead(index) is none {
    any suspect in suspects { suspect.evidence.encloses(gap.left, gap.right) }
  }
}

fn infinities(survey: Survey) -> List<Suspect> {
  claim every sample in survey.samples {
    if sample.value.abs() == F64.infinity() { has_blowup(result, sample, sample) }
  }

  claim every index in 1..survey.samples.size {
    (left, right) = (survey.samples[index - 1], survey.samples[index])
    if left.value.abs() == F64.infinity() or right.value.abs() == F64.infinity() {
      has_blowup(result, left, right)
    }
  }

  claim every suspect in result { suspect.evidence.is_drawn_from(survey.samples) }
  claim every suspect in result {
    suspect.has_grounds(survey.samples, survey.request.tolerance)
  }

  find_runs(survey, sample => sample.region() is :minus_infinity | :plus_infinity).map(run => {
    around = evidence(survey, widen(survey, run, 1), steps_to_judge)
    prove around.encloses(survey.samples[run.first], survey.samples[run.first])
    Suspect { kind: :blowup, evidence: around }
  })
}

fn failures(survey: Survey) -> List<Stretch> {
  claim every sample in survey.samples {
    if sample.value.is_nan() { has_undefined(result, sample) }
  }

  claim every stretch in result { stretch.evidence.is_drawn_from(survey.samples) }
  claim every stretch in result { stretch.has_grounds(survey.samples) }

  find_runs(survey, sample => sample.value.is_nan()).map(run => {
    around = evidence(survey, widen(survey, run, 1))
    prove around.encloses(survey.samples[run.first], survey.samples[run.first])
    prove survey.samples[run.first].value.is_nan()
    Stretch { kind: :undefined, evidence: around }
  })
}

// Returns the leads that were left when the budget ran out.
fn unfinished(survey: Survey) -> List<Stretch> {
  claim every stretch in result { stretch.evidence.is_drawn_from(survey.samples) }
  claim every stretch in result { stretch.has_grounds(survey.samples) }
  claim every index in 0..survey.samples.size { has_stretch_if_due(survey, result, index) }
  claim if survey.is_settled() { result.is_empty() }

  var stretches = List<Stretch>()
  for index in 0..survey.samples.size {
    if unfinished_dip(survey, index) is some(stretch) { stretches.push(stretch) }
    if unfinished_gap(survey, index) is some(stretch) { stretches.push(stretch) }
  }

  stretches
}

fn unfinished_dip(survey: Survey, index: Size) -> Stretch? {
  claim if result is some(stretch) {
    stretch.evidence.is_drawn_from(survey.samples) and stretch.has_grounds(survey.samples)
  }

  if survey.dip_to_follow(index) is none { return none }

  around = evidence(survey, widen(survey, Run { first: index, last: index }, 1))
  prove around.is_dip_at(survey.samples[index], survey.samples)
  Stretch { kind: :unfinished_dip, evidence: around }
}

fn unfinished_gap(survey: Survey, index: Size) -> Stretch? {
  claim if result is some(stretch) {
    stretch.evidence.is_drawn_from(survey.samples) and stretch.has_grounds(survey.samples)
  }

  gap = try survey.gap(index)
  if survey.gap_lead(index) is none { return none }

  Stretch {
    kind: if gap.changes_sign() { :unfinished_sign_change } else { :unfinished_gap },
    evidence: evidence(survey, Run { first: index, last: index + 1 }),
  }
}

spec fn has_stretch_if_due(survey: Survey, stretches: [Stretch], index: Size) -> Bool {
  if survey.gap(index) is some(gap) and survey.gap_lead(index) is not none {
    has_unfinished(stretches, gap.left, gap.right)
  }
}
