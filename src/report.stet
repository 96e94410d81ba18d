// Turns the final samples into findings.

import ./sample { Sample }
import ./survey { Survey }

// What a search found. Each list is in order of x.
pub data Report {
  roots: List<Root>,
  // Every call of the formula.
  samples: List<Sample>,
}

// The samples that support a finding. They're all of the search's samples from `low` to `high`,
// and the finding lies between those two inputs.
pub data Evidence { low: F64, high: F64, samples: List<Sample> }

// An input at which the formula's value is within tolerance of zero.
pub data Root { x: F64, value: F64, evidence: Evidence }

pub fn Report.of(survey: Survey) -> Report {
  var roots = crossings(survey) + exact_zeros(survey)
  roots.sort_by(root => root.x)
  Report { roots, samples: survey.samples }
}

// Returns the sign changes whose better end is within tolerance. Two that have the same better end
// are one root.
fn crossings(survey: Survey) -> List<Root> {
  var roots = List<Root>()
  for index, sample in survey.samples {
    if not survey.request.is_near_zero(sample) { continue }

    first = if is_crossing_at(survey, index - 1, sample) { index - 1 } else { index }
    last = if is_crossing_at(survey, index, sample) { index + 1 } else { index }
    if first < last {
      roots.push(root_at(sample, evidence(survey, Run { first, last })))
    }
  }

  roots
}

fn is_crossing_at(survey: Survey, gap_index: Int, sample: Sample) -> Bool {
  survey.gap(gap_index) is some(gap) and gap.changes_sign() and gap.best().x == sample.x
}

fn exact_zeros(survey: Survey) -> List<Root> {
  runs(survey, sample => sample.value == 0.0).map(run => {
    middle = survey.samples[(run.first + run.last) / 2]
    root_at(middle, evidence(survey, with_neighbors(survey, run)))
  })
}

fn root_at(sample: Sample, take evidence: Evidence) -> Root {
  Root { x: sample.x, value: sample.value, evidence }
}

// The indexes of some consecutive samples.
data Run { first: Size, last: Size } where first <= last

// Returns the longest runs of samples that pass the test.
fn runs(survey: Survey, belongs: fn(Sample) -> Bool) -> List<Run> {
  var found = List<Run>(), first = 0
  for index, sample in survey.samples {
    if not belongs(sample) {
      first = index + 1
    } else if not (survey.samples.get(index + 1) is some(next) and belongs(next)) {
      found.push(Run { first, last: index })
    }
  }

  found
}

// Adds the sample on each side of a run, except at an end of the range.
fn with_neighbors(survey: Survey, run: Run) -> Run {
  Run { first: max(run.first - 1, 0), last: min(run.last + 1, survey.samples.size - 1) }
}

fn evidence(survey: Survey, run: Run) -> Evidence {
  Evidence {
    low: survey.samples[run.first].x,
    high: survey.samples[run.last].x,
    samples: survey.samples[run.first..=run.last],
  }
}
