// Searches of generated formulas. `checked_search` tests the rules on each.

import random
import ../src/request { Request }
import ./helpers { checked_search, over }

const awkward: List<F64> = [
  0.0, -0.0, 5e-324, -5e-324, 1e-300, 1e-12, -1e-12, 1e-9, 0.3, 1.0, -1.0, 1.0000000000000002, -7.0,
  1e300, 1.7976931348623157e308, -1.7976931348623157e308,
]

fn pick(edit rng: random.Rng, choices: [F64]) -> F64 { choices[rng.below(choices.size)] }

fn awkward_request(edit rng: random.Rng) -> Request {
  (a, b) = (pick(edit rng, awkward), pick(edit rng, awkward))
  grid_points = 2 + rng.below(12)
  Request {
    low: min(a, b),
    high: max(a, b),
    tolerance: pick(edit rng, awkward).abs(),
    resolution: pick(edit rng, awkward).abs(),
    grid_points,
    budget: grid_points + rng.below(200),
  }
}

test "the rules hold when the formula answers at random" (seed: u64) {
  var rng = random.new(seed)
  values = awkward + [F64.nan(), F64.infinity(), -F64.infinity()]

  // A formula with just a few values has ties and long runs.
  few = List.filled_by(1 + rng.below(6), _ => pick(edit rng, values))
  request = awkward_request(edit rng)
  _ = checked_search(request, _ => pick(edit rng, few))
}

test "the rules hold for smooth formulas in awkward ranges" (seed: u64) {
  var rng = random.new(seed)
  (at, shift) = (pick(edit rng, awkward), pick(edit rng, awkward))
  power = pick(edit rng, [-2.0, -1.0, 0.5, 1.0, 2.0, 3.0])
  _ = checked_search(awkward_request(edit rng), x => (x - at).pow(power) + shift)
}

// Something that's planted in a formula, as a factor of it.
type Feature = simple_root | close_pair | double_root | pole | jump | hole
type Features = List<Feature> where it.size <= 5

fn Feature.factor(self, offset: F64) -> F64 {
  match self {
    :simple_root => offset.tanh()
    :close_pair => offset.tanh() * (offset - 0.003).tanh()
    :double_root => offset.tanh().powi(2)
    :pole => 1.0 / offset.tanh()
    :jump => if offset < 0.0 { -1.0 } else { 1.5 }
    :hole => if 0.0 < offset < 0.3 { F64.nan() } else { 1.0 }
  }
}

test "the findings are just what was planted" (features: Features, seed: u64) {
  var rng = random.new(seed)
  places = List.filled_by(features.size, i => 2.0 * F64(i) + 0.5 + 0.5 * rng.float())
  report = checked_search(over(0.0, 10.0, 41 + rng.below(40)), x => {
    var product = 1.0
    for i, feature in features { product *= feature.factor(x - places[i]) }
    product
  })

  var roots = List<(Text, F64)>(), others = List<(Text, F64)>()
  for i, feature in features {
    match feature {
      :simple_root => roots.push(("crossing", places[i]))
      :close_pair => roots.extend([("crossing", places[i]), ("crossing", places[i] + 0.003)])
      :double_root => roots.push(("touch", places[i]))
      :pole => others.push(("blowup", places[i]))
      :jump => others.push(("jump", places[i]))
      :hole => others.push(("undefined", places[i]))
    }
  }

  expect_same(report.roots.map(root => (copy root.kind.name, root.x)), roots)
  found = report.suspects.map(each => (copy each.kind.name, each.evidence.low))
    + report.unexamined.map(each => (copy each.kind.name, each.evidence.low))
  expect_same(found.sorted_by(each => each.1), others)
}

fn expect_same(found: [(Text, F64)], planted: [(Text, F64)]) {
  expect found.map(each => each.0) == planted.map(each => each.0)
  for i, (kind, x) in planted {
    expect found[i].1.is_near(x, if kind == "touch" { 1e-4 } else { 2e-9 })
  }
}
