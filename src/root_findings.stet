// Decides which of the final samples are roots.

import ./report { Root, RootKind, are_in_order, is_joined_to_root }
import ./runs { Run, are_apart, ends, evidence, find_runs, is_in_any, widen }
import ./survey { Survey }

pub fn find_roots(survey: Survey) -> List<Root> {
  claim every root in result { root.value.abs() <= survey.request.tolerance }
  claim every root in result { root.is_drawn_from(survey.samples) }
  claim every index in 0..survey.samples.size { has_root_if_due(survey, result, index) }
  claim every root in result { root.has_grounds(survey.samples, survey.request) }
  claim are_in_order(result)
  claim every sample in survey.samples {
    if survey.request.is_near_zero(sample) {
      is_joined_to_root(sample, result, survey.samples, survey.request.tolerance)
    }
  }

  var roots = List<Root>()
  bands = find_runs(survey, sample => survey.request.is_near_zero(sample))
  for done, band in bands {
    invariant every earlier in bands[..done] {
      any root in roots { is_within(survey, earlier, root.x) }
    }

    invariant are_in_order(roots)
    invariant every root in roots {
      done > 0 and root.x <= survey.samples[bands[done - 1].last].x
    }

    invariant every earlier in bands[..done] {
      every index in earlier.first..=earlier.last { has_root_if_due(survey, roots, index) }
    }

    roots.append(roots_in(survey, band))
  }

  prove every band in bands {
    every index in band.first..=band.last {
      is_joined_to_root(survey.samples[index], roots, survey.samples, survey.request.tolerance)
    }
  } by {
    band_joins_its_root(survey, band, roots)
  }

  roots
}

proof fn band_joins_its_root(survey: Survey, band: Run, roots: [Root]) {
  require any root in roots { is_within(survey, band, root.x) }
  require every index in band.first..=band.last {
    survey.request.is_near_zero(survey.samples[index])
  }

  claim every index in band.first..=band.last {
    is_joined_to_root(survey.samples[index], roots, survey.samples, survey.request.tolerance)
  }
}

// Returns the roots in a run of samples that are all within tolerance.
fn roots_in(survey: Survey, band: Run) -> List<Root> {
  require band.last < survey.samples.size
  proved require every index in band.first..=band.last {
    survey.request.is_near_zero(survey.samples[index])
  }

  claim every root in result { root.value.abs() <= survey.request.tolerance }
  claim every root in result { root.is_drawn_from(survey.samples) }
  claim every index in band.first..=band.last { has_root_if_due(survey, result, index) }
  claim every root in result { root.has_grounds(survey.samples, survey.request) }
  claim result.size > 0
  claim are_in_order(result) and every root in result { is_within(survey, band, root.x) }

  clusters = clusters_in(survey, band)
  if clusters.is_empty() { return [root_in(survey, band, widen(survey, band, 1))] }
  clusters.map(cluster => root_in(survey, cluster, enclose(survey, cluster)))
}

spec fn is_within(survey: Survey, run: Run, x: F64) -> Bool {
  run.last < survey.samples.size and survey.samples[run.first].x <= x <= survey.samples[run.last].x
}

// If the sample reaches zero within tolerance, some root encloses it and the sign changes beside
// it.
spec fn has_root_if_due(survey: Survey, roots: [Root], index: Int) -> Bool {
  if 0 <= index < survey.samples.size
      and survey.request.is_near_zero(survey.samples[index])
      and reaches_zero(survey, index) {
    first = if meets_zero(survey, index - 1) { index - 1 } else { index }
    last = if meets_zero(survey, index) { index + 1 } else { index }
    any root in roots {
      root.evidence.encloses(survey.samples[first], survey.samples[last])
    }
  }
}

// Groups the exact zeros and the sign changes in a run of samples that are all within tolerance.
// Those that are close together are one root, because rounding alone makes several out of a double
// root.
fn clusters_in(survey: Survey, band: Run) -> List<Run> {
  require band.last < survey.samples.size
  claim are_apart(result)
  claim every cluster in result { band.first <= cluster.first and cluster.last <= band.last }
  claim every index in band.first..=band.last {
    if reaches_zero(survey, index) { is_in_any(result, index) }
  }

  var clusters = List<Run>()
  for index in band.first..band.last + 1 {
    invariant are_apart(clusters) and every cluster in clusters { cluster.last < index }

    if not reaches_zero(survey, index) { continue }

    if edit clusters.last() is some(cluster)
        and not is_wide(survey, Run { first: cluster.last, last: index }) {
      cluster.last = index
    } else {
      clusters.push(Run { first: index, last: index })
    }
  }

  clusters
}

// Returns true if the sample is an exact zero, or the better end of a sign change.
fn reaches_zero(survey: Survey, index: Size) -> Bool {
  require index < survey.samples.size

  sample = survey.samples[index]
  sample.value == 0.0 or [index - 1, index].any(gap_index => {
    survey.gap(gap_index) is some(gap) and gap.changes_sign() and gap.best().x == sample.x
  })
}

// Adds the sample on each side of a cluster, unless the cluster's own end is on the far side of its
// zero.
fn enclose(survey: Survey, cluster: Run) -> Run {
  Run {
    first: if meets_zero(survey, cluster.first - 1) { cluster.first - 1 } else { cluster.first },
    last: if meets_zero(survey, cluster.last) { cluster.last + 1 } else { cluster.last },
  }
}

fn meets_zero(survey: Survey, gap_index: Int) -> Bool {
  survey.gap(gap_index) is some(gap) and (gap.changes_sign() or gap.best().value == 0.0)
}

// Makes a root of the best sample in `core`. Of samples that are as good, it takes the most
// central.
fn root_in(survey: Survey, core: Run, place: Run) -> Root {
  require core.last < survey.samples.size, place.last < survey.samples.size
  require core.first - 1 <= place.first <= core.first, core.last <= place.last <= core.last + 1
  proved require every index in core.first..=core.last {
    survey.request.is_near_zero(survey.samples[index])
  }

  claim result.has_grounds(survey.samples, survey.request)
  claim result.is_drawn_from(survey.samples) and is_within(survey, core, result.x)
  claim result.evidence.encloses(survey.samples[place.first], survey.samples[place.last])
  claim any index in core.first..=core.last { identical(result.value, survey.samples[index].value) }

  middle = ends(survey, core).middle()
  var best = survey.samples[core.first]
  for sample in survey.samples[core.first..=core.last] {
    if (sample.height(), (sample.x - middle).abs()) < (best.height(), (best.x - middle).abs()) {
      best = sample
    }
  }

  kind: RootKind = if is_wide(survey, core) {
    :flat
  } else if ends(survey, place).has_opposite_signs() {
    :crossing
  } else {
    :touch
  }

  Root { kind, x: best.x, value: best.value, evidence: evidence(survey, place) }
}

fn is_wide(survey: Survey, run: Run) -> Bool {
  require run.last < survey.samples.size

  survey.request.is_wide(ends(survey, run))
}
