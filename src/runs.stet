// Runs of consecutive samples, which findings are made of.

import ./report { Evidence }
import ./sample { Gap, Sample }
import ./survey { Survey }

// The indexes of some consecutive samples.
pub data Run { first: Size, last: Size } where first <= last

pub spec fn is_in_any(runs: [Run], index: Int) -> Bool {
  any run in runs { run.first <= index <= run.last }
}

// Each run begins after those before it have ended.
pub spec fn are_apart(runs: [Run]) -> Bool {
  every j in 0..runs.size {
    every i in 0..j { runs[i].last < runs[j].first }
  }
}

// Returns the longest runs of samples that pass the test.
pub fn find_runs(survey: Survey, belongs: fn(Sample) -> Bool) -> List<Run> {
  claim are_apart(result) and every run in result { run.last < survey.samples.size }
  claim every run in result {
    every index in run.first..=run.last { belongs(survey.samples[index]) }
  }

  claim every index, sample in survey.samples {
    if belongs(sample) { is_in_any(result, index) }
  }

  var found = List<Run>(), first = 0
  for index, sample in survey.samples {
    invariant are_apart(found)
    invariant every run in found {
      run.last < index
        and (run.last < first or index == survey.samples.size or not belongs(survey.samples[index]))
    }

    invariant every earlier in first..index { belongs(survey.samples[earlier]) }
    invariant every earlier in 0..index {
      if belongs(survey.samples[earlier]) {
        is_in_any(found, earlier)
          or (first <= earlier and index < survey.samples.size and belongs(survey.samples[index]))
      }
    }

    if not belongs(sample) {
      first = index + 1
    } else if not (survey.samples.get(index + 1) is some(next) and belongs(next)) {
      found.push(Run { first, last: index })
    }
  }

  found
}

// Adds some samples on each side of a run, as far as the range allows.
pub fn widen(survey: Survey, run: Run, margin: Size) -> Run {
  require run.last < survey.samples.size

  Run { first: max(run.first - margin, 0), last: min(run.last + margin, survey.samples.size - 1) }
}

pub fn ends(survey: Survey, run: Run) -> Gap {
  require run.last < survey.samples.size

  Gap { left: survey.samples[run.first], right: survey.samples[run.last] }
}

pub fn evidence(survey: Survey, place: Run, margin: Size = 0) -> Evidence {
  require place.last < survey.samples.size
  claim result.is_drawn_from(survey.samples)
  claim result.low == survey.samples[place.first].x and result.high == survey.samples[place.last].x
  claim identical(
    result.end_values(survey.samples),
    (survey.samples[place.first].value, survey.samples[place.last].value),
  )

  shown = widen(survey, place, margin)
  Evidence {
    low: survey.samples[place.first].x,
    high: survey.samples[place.last].x,
    samples: survey.samples[shown.first..=shown.last],
  }
}
