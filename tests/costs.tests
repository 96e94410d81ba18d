// Holds the search to the numbers of calls that README.md gives. Change the two together.

import random
import ../roots { search }
import ../src/request { Request }
import ./helpers/draws { between, noise }
import ./helpers/reports { kinds }
import ./helpers/requests { by_ratio, over }
import ./helpers/searches { checked_search }

// The calls beyond the grid that a feature takes on average, and at worst.
table Feature     | usual: Int | worst: Int | findings: Str {
  simple_root     | 5          | 7          | "crossing"
  curved_root     | 6          | 7          | "crossing"
  parabola        | 8          | 17         | "touch"
  double_root     | 16         | 19         | "touch"
  lopsided_corner | 63         | 70         | "touch"
  rounded_corner  | 57         | 70         | "touch"
  pair            | 23         | 27         | "crossing crossing"
  closer_pair     | 38         | 42         | "crossing crossing"
  closest_pair    | 54         | 60         | "crossing crossing"
  triple_root     | 77         | 80         | "crossing"
  jump            | 29         | 35         | "jump"
  lopsided_jump   | 42         | 55         | "jump"
  weak_pole       | 34         | 35         | "blowup"
  pole            | 40         | 45         | "blowup"
  strong_pole     | 44         | 55         | "blowup"
  level_edge      | 27         | 27         | "undefined"
  curved_edge     | 30         | 35         | "undefined"
  root_at_an_edge | 62         | 70         | "touch undefined"
}

// Returns the value of a formula that has the feature, at an offset from it.
fn Feature.value(self, offset: F64) -> F64 {
  match self {
    :simple_root => offset.tanh()
    :curved_root => offset.exp() - 1.0
    :parabola => offset.powi(2)
    :double_root => offset.powi(2) * (offset / 3.0).exp()
    :lopsided_corner => max(-offset, 100.0 * offset)
    :rounded_corner => (1000.0 * max(-offset, 10.0 * offset)).round() / 1000.0
    :pair => offset * (offset - 0.1)
    :closer_pair => offset * (offset - 0.003)
    :closest_pair => offset * (offset - 1e-4)
    :triple_root => offset.powi(3)
    :jump => if offset < 0.0 { -1.0 } else { 2.0 }
    :lopsided_jump => if offset < 0.0 { -1e-3 } else { 1e3 }
    :weak_pole => 1.0 / offset.cbrt()
    :pole => 1.0 / offset
    :strong_pole => 1.0 / offset.powi(3)
    :level_edge => if offset > 0.0 { F64.nan() } else { 1.0 }
    :curved_edge => 1.0 + offset.sqrt()
    :root_at_an_edge => offset.sqrt()
  }
}

const places = 200

// Returns the calls beyond the grid, for each of the places across a grid step. A search that got
// cheaper by missing the feature fails here.
fn costs(feature: Feature, resolution: F64) -> List<Int> {
  request = Request { ..over(0.0, 10.0), resolution }
  List.filled_by(places, place => {
    at = 4.0 + (F64(place) + 0.37) / F64(places)
    report = checked_search(request, x => feature.value(x - at))
    expect kinds(report) == feature.findings
    report.samples.size - request.grid_points
  })
}

test "each feature costs no more calls than README.md says" {
  feature = each(Feature.all)
  calls = costs(feature, resolution: 1e-8)
  expect calls.sum() <= feature.usual * places
  expect calls.all(count => count <= feature.worst)
}

test "a resolution of 1e-4 steps saves over a third on a triple root, a jump, a pole or an edge" {
  feature = each(Feature.triple_root, :jump, :pole, :curved_edge)
  expect 3 * costs(feature, resolution: 1e-4).sum() < 2 * feature.usual * places
}

test "with a point or more to each decade, a ratio grid costs at most six calls more" {
  (feature, ratio) = (each(Feature.all), each(10.0, 2.0, 1.1))
  range = by_ratio(ratio.powi(-4), ratio.powi(6), 11)
  request = Request { ..range, resolution: 1e-8 * (ratio - 1.0) }
  for place in 0..places {
    // The offset is in steps. Taking it from x / at would round some neighboring inputs together.
    at = ratio.pow((F64(place) + 0.37) / F64(places))
    report = checked_search(request, x => feature.value(((x - at) / at).log1p() / ratio.ln()))
    expect kinds(report) == feature.findings
    expect report.samples.size - request.grid_points <= feature.worst + 6
  }
}

// What README.md says to allow for a stretch within tolerance, and for noise that stays outside it.
const per_zero_step = 1
const per_zero_edge = 35
const per_noisy_step = 2500

test "a stretch of zeros is finished within the budget that README.md advises" {
  request = over(0.0, 10.0, 1000, 1000 + 900 * per_zero_step + per_zero_edge, resolution: 1e-8)
  expect kinds(checked_search(request, x => max(0.0, x - 9.0))) == "flat"
}

test "any stretch within tolerance is finished within the budget that README.md advises" (
  seed: u64,
) {
  var rng = random.new(seed)
  (from, to, level) = (2.0 + 30.0 * rng.float(), 36.0 + 30.0 * rng.float(), each(0.0, 1e-12))
  steps = (to.ceil() - from.floor()).to_int_clamped()
  request = over(0.0, 70.0, 71, 71 + steps * per_zero_step + 2 * per_zero_edge, resolution: 1e-8)
  report = checked_search(request, x => level + max(0.0, from - x) + max(0.0, x - to))
  expect kinds(report) == "flat"
}

test "a noisy near miss is finished within the budget that README.md advises" {
  // It's within 200 times its noise of the tolerance from 0.86 to 1.74, which meets 15 steps.
  range = over(0.0, 3.0, 50, 50 + 15 * per_noisy_step, resolution: 1e-8)
  request = Request { ..range, tolerance: 0.002 }
  report = checked_search(request, x => 0.01 + (x - 1.3).powi(2) + 0.001 * (1e9 * x).sin())
  expect kinds(report) == ""
}

test "noise at any height above the tolerance is finished within the advised budget" (seed: u64) {
  var rng = random.new(seed)
  size = between(edit rng, 1e-6, 1e-3)
  (clearance, bend) = (between(edit rng, 1.01, 199.0), between(edit rng, 1e-3, 1e4))
  (at, reach) = (3.0 + 4.0 * rng.float(), ((200.0 - clearance) / bend).sqrt())
  steps = (min(at + reach, 10.0).ceil() - max(at - reach, 0.0).floor()).to_int_clamped()
  range = over(0.0, 10.0, 11, 11 + steps * per_noisy_step, resolution: 1e-8)
  request = Request { ..range, tolerance: 0.002 }
  report = search(request, x => 0.002 + size * (clearance + bend * (x - at).powi(2) + noise(x)))
  expect kinds(report) == ""
}
