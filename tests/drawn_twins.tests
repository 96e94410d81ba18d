// Wherever twins are added, and however their values fall, the search mustn't lose a dip.

import random
import ../src/report { Report }
import ../src/request { Request }
import ../src/sample { Sample }
import ./helpers/draws { between, either_sign }
import ./helpers/reports { expect_roots, is_same_report, kinds, report_of }
import ./helpers/requests { over }
import ./helpers/searches { checked_search, checked_search_from }

// Gives each sample up to three twins, from a neighboring double to `furthest` away. A twin has the
// sample's value, or one that's up to a millionth more or less.
fn with_twins(edit rng: random.Rng, samples: [Sample], furthest: F64) -> List<Sample> {
  var all = copy samples
  for sample in samples {
    for _ in 0..rng.below(4) {
      x = sample.x + either_sign(edit rng) * between(edit rng, 1e-16, furthest)
      error = F64(rng.below(3) - 1) * between(edit rng, 1e-16, 1e-6)
      if all.all(other => other.x != x) {
        all.push(Sample { x, value: sample.value * (1.0 + error) })
      }
    }
  }

  all
}

fn is_unfinished_at(report: Report, x: F64) -> Bool {
  report.unexamined.any(each => {
    each.kind != :undefined and each.evidence.low <= x <= each.evidence.high
  })
}

test "a gap that's unfinished without twins is unfinished with them" (seed: u64) {
  check_unfinished_gaps(seed)
}

test "an unfinished gap stays unfinished with twins that are on a stair" {
  check_unfinished_gaps(each(1023, 263144, 12444956607964860340, 15691775046394849699))
}

fn check_unfinished_gaps(seed: u64) {
  var rng = random.new(seed)

  // These make ties, walls too gentle to follow, and ends of an undefined stretch.
  heights = [0.01, 1.0, 1.0, 1.0000001, 1.001, 1.02, 3.0, -1.0, F64.nan()]
  sign = either_sign(edit rng)
  var samples = List<Sample>(), x = -2.0 * rng.float()
  for _ in 0..2 + rng.below(40) {
    x += between(edit rng, 1e-3, 1.0)
    samples.push(Sample { x, value: sign * heights[rng.below(heights.size)] })
  }

  // A dip that's barely steep enough may be followed with one twin and not with another, as their
  // gaps differ a little in width. Lifting the plain samples leaves out just those dips.
  lifted = samples.map(each => Sample { ..each, value: each.value + 0.01.copysign(each.value) })
  request = over(samples[0].x, x, 2, budget: 0)
  plain = report_of(checked_search_from(request, lifted, _ => 1.0))
  twinned = report_of(checked_search_from(request, with_twins(edit rng, samples, 1e-6), _ => 1.0))
  for i in 1..samples.size {
    middle = (samples[i - 1].x + samples[i].x) / 2.0
    if is_unfinished_at(plain, middle) { expect is_unfinished_at(twinned, middle) }
  }
}

type Shape = two_crossings | double_root | corner

fn Shape.value(self, offset: F64) -> F64 {
  match self {
    :two_crossings => offset * (offset - 0.003)
    :double_root => 1.0 - offset.cos()
    :corner => offset.abs()
  }
}

test "twins of the grid's points lose no root, however often the search is stopped" (
  shape: Shape,
  seed: u64,
) {
  var rng = random.new(seed)
  request = over(0.0, 1.0)
  sign = either_sign(edit rng)
  at = request.grid_point(rng.below(11)) + either_sign(edit rng) * between(edit rng, 1e-4, 0.05)
  fresh = checked_search(request, x => sign * shape.value(x - at))

  grid = checked_search(Request { ..request, budget: 11 }, x => sign * shape.value(x - at)).samples
  var known = with_twins(edit rng, grid, 1e-5)
  loop {
    stop_after = rng.below(1 + rng.below(30))
    progress = checked_search_from(request, known, x => sign * shape.value(x - at), stop_after)
    report = report_of(progress)
    known = report.samples
    if progress.is_stopped { continue }

    expect kinds(report) == kinds(fresh)
    expect_roots(report, fresh.roots.map(root => root.x), margin: 1e-4)

    again = checked_search_from(request, known, _ => 1.0)
    expect again.new_calls == 0 and is_same_report(report_of(again), report)
    return
  }
}

test "twins of a half-followed dip's samples lose no root, even past the resolution" (
  shape: Shape,
  seed: u64,
) {
  var rng = random.new(seed)
  request = Request { ..over(0.0, 1.0), resolution: between(edit rng, 1e-9, 1e-3) }
  (sign, at) = (either_sign(edit rng), rng.float())
  fresh = checked_search(request, x => sign * shape.value(x - at))

  begun = checked_search_from(request, [], x => sign * shape.value(x - at), 11 + rng.below(30))
  known = with_twins(edit rng, report_of(begun).samples, 1e-13)
  report = report_of(checked_search_from(request, known, x => sign * shape.value(x - at)))
  expect kinds(report) == kinds(fresh)
  expect_roots(report, fresh.roots.map(root => root.x), margin: 1e-4)
}
