// Searches of generated formulas. `checked_search` tests the rules on each.

import random
import ../src/report { Progress, Report }
import ../src/request { Request, Spacing }
import ../src/sample { Sample }
import ./helpers/reports { is_finished, is_same_report, report_of }
import ./helpers/requests { by_ratio, over }
import ./helpers/rules { is_known }
import ./helpers/searches { checked_search, checked_search_from, refusal }

const awkward: List<F64> = [
  0.0, -0.0, 5e-324, -5e-324, 1e-300, 1e-12, -1e-12, 1e-9, 0.3, 1.0, -1.0, 1.0000000000000002, -7.0,
  1e300, 1.7976931348623157e308, -1.7976931348623157e308,
]

fn pick(edit rng: random.Rng, choices: [F64]) -> F64 { choices[rng.below(choices.size)] }

fn awkward_request(edit rng: random.Rng, spacing: Spacing) -> Request {
  ends = awkward.filter(x => spacing == :even or x > 0.0)
  (a, b) = (pick(edit rng, ends), pick(edit rng, ends))
  grid_points = 2 + rng.below(12)
  Request {
    low: min(a, b),
    high: max(a, b),
    tolerance: pick(edit rng, awkward).abs(),
    resolution: pick(edit rng, awkward).abs(),
    grid_points,
    budget: grid_points + rng.below(200),
    spacing,
  }
}

test "the rules hold when the formula answers at random" (seed: u64) {
  var rng = random.new(seed)
  values = awkward + [F64.nan(), F64.infinity(), -F64.infinity()]

  // A formula with just a few values has ties and long runs.
  few = List.filled_by(1 + rng.below(6), _ => pick(edit rng, values))
  request = awkward_request(edit rng, each(Spacing.all))
  _ = checked_search(request, _ => pick(edit rng, few))
}

test "the rules hold for smooth formulas in awkward ranges" (seed: u64) {
  var rng = random.new(seed)
  (at, shift) = (pick(edit rng, awkward), pick(edit rng, awkward))
  power = pick(edit rng, [-2.0, -1.0, 0.5, 1.0, 2.0, 3.0])
  _ = checked_search(awkward_request(edit rng, each(Spacing.all)), x => (x - at).pow(power) + shift)
}

// Draws samples at awkward inputs, and at and around the grid's points. Some come twice.
fn draw_known(edit rng: random.Rng, request: Request, values: [F64]) -> List<Sample> {
  var known = List<Sample>()
  for _ in 0..rng.below(30) {
    point = request.grid_point(rng.below(request.grid_points))
    near = point + (rng.float() - 0.5) * 8e-15 * max(request.low.abs(), request.high.abs())
    x = pick(edit rng, [point, near, point * rng.float(), pick(edit rng, awkward)])
    value = known.first_where(sample => sample.x == x)?.value else pick(edit rng, values)
    if x.is_finite() { known.push(Sample { x, value }) }
  }

  known
}

test "the rules hold with any known samples, and wherever the search is stopped" (seed: u64) {
  var rng = random.new(seed)
  values = awkward + [F64.nan(), F64.infinity(), -F64.infinity()]
  few = List.filled_by(1 + rng.below(6), _ => pick(edit rng, values))
  var request = awkward_request(edit rng, each(Spacing.all))
  known = draw_known(edit rng, request, few)

  needed = List.filled_by(request.grid_points, i => i).count(i => not is_known(request, i, known))
  expect refusal(Request { ..request, budget: needed - 1 }, known) == "budget_too_small"

  request.budget = needed + rng.below(1 + rng.below(200))
  stop_after = rng.below(1 + rng.below(200))
  progress = checked_search_from(request, known, _ => pick(edit rng, few), stop_after)
  :report(report) = progress.outcome else return

  // A report says just what its samples show, however the search came to end.
  var samples = copy report.samples
  rng.shuffle(edit samples)
  budget = if is_finished(report) { request.budget } else { 0 }
  again = checked_search_from(Request { ..request, budget }, samples, _ => 1.0)
  expect again.new_calls == 0 and is_same_report(report_of(again), report)
}

test "with nothing known and no stop, search_from_while gives the report of search" (seed: u64) {
  var rng = random.new(seed)
  (at, power) = (pick(edit rng, awkward), pick(edit rng, [-1.0, 0.5, 1.0, 2.0, 3.0]))
  request = awkward_request(edit rng, each(Spacing.all))
  progress = checked_search_from(request, [], x => (x - at).pow(power), request.budget)
  expect is_same_report(report_of(progress), checked_search(request, x => (x - at).pow(power)))
}

// Something that's planted in a formula, as a factor of it.
type Feature = simple_root | close_pair | double_root | pole | jump | hole
type Features = List<Feature> where it.size <= 5

fn Feature.factor(self, offset: F64) -> F64 {
  match self {
    :simple_root => offset.tanh()
    :close_pair => offset.tanh() * (offset - 0.003).tanh()
    :double_root => offset.tanh().powi(2)
    :pole => 1.0 / offset.tanh()
    :jump => if offset < 0.0 { -1.0 } else { 1.5 }
    :hole => if 0.0 < offset < 0.3 { F64.nan() } else { 1.0 }
  }
}

test "a search finds just what was planted" (features: Features, seed: u64) {
  var rng = random.new(seed)
  places = draw_places(edit rng, features)
  report = checked_search(over(0.0, 10.0, 41 + rng.below(40)), x => planted(x, features, places))
  expect_planted(report, features, places)
}

test "rounds that only look near the last calls find just what was planted" (
  features: Features,
  seed: u64,
) {
  var rng = random.new(seed)
  places = draw_places(edit rng, features)
  request = Request { ..over(0.0, 10.0, 3000 + rng.below(200)), budget: 5000 }
  expect_planted(checked_search(request, x => planted(x, features, places)), features, places)
}

test "a search that's stopped again and again finds just what was planted" (
  features: Features,
  seed: u64,
) {
  var rng = random.new(seed)
  places = draw_places(edit rng, features)
  request = over(0.0, 10.0, 41 + rng.below(40))
  var known = List<Sample>()
  loop {
    stop_after = 1 + rng.below(60)
    progress = checked_search_from(request, known, x => planted(x, features, places), stop_after)
    if not progress.is_stopped { return expect_planted(report_of(progress), features, places) }

    known = samples_of(progress)
    expect known.size <= request.budget
  }
}

test "a search that follows a rougher one finds just what was planted" (
  features: Features,
  seed: u64,
) {
  var rng = random.new(seed)
  places = draw_places(edit rng, features)
  range = over(F64(rng.below(5) - 2), F64(8 + rng.below(5)), 2 + rng.below(80))
  rough = Request { ..range, tolerance: 1e-3, resolution: 1e-3 }
  known = checked_search(rough, x => planted(x, features, places)).samples

  request = over(0.0, 10.0, 41 + rng.below(40))
  progress = checked_search_from(request, known, x => planted(x, features, places))
  expect_planted(report_of(progress), features, places)
}

test "a ratio grid finds just what was planted, in any decades, with known samples and stops" (
  features: Features,
  seed: u64,
) {
  var rng = random.new(seed)
  places = draw_places(edit rng, features)

  // The features are planted along the logarithm of x, which is scaled to run from 0 to 10.
  (low, decades) = (F64.from_decimal(1, rng.below(500) - 280), 1.0 + 29.0 * rng.float())
  range = by_ratio(low, low * 10.0.pow(decades), 41 + rng.below(40), 2000)
  request = Request { ..range, resolution: 1e-10 * low }
  rough = Request { ..request, grid_points: 2 + rng.below(80) }
  var known = samples_of(
    checked_search_from(
      rough,
      [],
      x => planted(place_of(x, request), features, places),
      rng.below(100),
    )
  )
  loop {
    progress = checked_search_from(
      request,
      known,
      x => planted(place_of(x, request), features, places),
      1 + rng.below(300),
    )
    if not progress.is_stopped {
      return expect_planted_along(report_of(progress), features, places, x => place_of(x, request))
    }

    known = samples_of(progress)
    expect known.size <= request.budget
  }
}

fn place_of(x: F64, request: Request) -> F64 {
  10.0 * (x / request.low).ln() / (request.high / request.low).ln()
}

fn samples_of(progress: Progress) -> List<Sample> {
  match progress.outcome {
    :report(report) => report.samples
    :grid_incomplete(samples) => samples
  }
}

fn draw_places(edit rng: random.Rng, features: [Feature]) -> List<F64> {
  List.filled_by(features.size, i => 2.0 * F64(i) + 0.5 + 0.5 * rng.float())
}

fn planted(x: F64, features: [Feature], places: [F64]) -> F64 {
  var product = 1.0
  for i, feature in features { product *= feature.factor(x - places[i]) }
  product
}

fn expect_planted(report: Report, features: [Feature], places: [F64]) {
  expect_planted_along(report, features, places, x => x)
}

fn expect_planted_along(report: Report, features: [Feature], places: [F64], place: fn(F64) -> F64) {
  var roots = List<(Text, F64)>(), others = List<(Text, F64)>()
  for i, feature in features {
    match feature {
      :simple_root => roots.push(("crossing", places[i]))
      :close_pair => roots.extend([("crossing", places[i]), ("crossing", places[i] + 0.003)])
      :double_root => roots.push(("touch", places[i]))
      :pole => others.push(("blowup", places[i]))
      :jump => others.push(("jump", places[i]))
      :hole => others.push(("undefined", places[i]))
    }
  }

  expect_same(report.roots.map(root => (copy root.kind.name, place(root.x))), roots)
  found = report.suspects.map(each => (copy each.kind.name, place(each.evidence.low)))
    + report.unexamined.map(each => (copy each.kind.name, place(each.evidence.low)))
  expect_same(found.sorted_by(each => each.1), others)
}

fn expect_same(found: [(Text, F64)], planted: [(Text, F64)]) {
  expect found.map(each => each.0) == planted.map(each => each.0)
  for i, (kind, x) in planted {
    expect found[i].1.is_near(x, if kind == "touch" { 1e-4 } else { 2e-9 })
  }
}
