// Grids that are spaced by ratio.

import random
import ../src/request { Request }
import ../src/sample { Sample }
import ./helpers/draws { between }
import ./helpers/reports { kinds, report_of }
import ./helpers/requests { by_ratio }
import ./helpers/searches { checked_search, checked_search_from, grid_of, refusal }

fn expect_close(found: [F64], expected: [F64], part: F64) {
  expect found.size == expected.size
  for i, x in found { expect (x / expected[i]).is_near(1.0, part) }
}

fn ten_to(power: Int) -> F64 { F64.from_decimal(1, power) }

test "each point of a ratio grid is the same multiple of the one before" {
  request = by_ratio(1e-6, 1.0, 7)
  expect kinds(checked_search(request, _ => 1.0)) == ""
  expect_close(grid_of(request), [1e-6, 1e-5, 1e-4, 1e-3, 0.01, 0.1, 1.0], 1e-15)
  expect grid_of(by_ratio(55.0, 880.0, 5)) == [55.0, 110.0, 220.0, 440.0, 880.0]
}

test "a ratio grid's points are those of the plain formula" (seed: u64) {
  var rng = random.new(seed)
  low = ten_to(rng.below(570) - 300) * between(edit rng, 1.0, 10.0)
  high = low * (1.0 + between(edit rng, 1e-10, 1e30))
  points = 2 + rng.below(100)
  plain = List.filled_by(points, i => low * (high / low).pow(F64(i) / F64(points - 1)))
  expect_close(grid_of(by_ratio(low, high, points)), plain, 1e-14)
}

test "each decade gets the same share of a ratio grid's points" (seed: u64) {
  var rng = random.new(seed)
  first = rng.below(615) - 307
  (decades, share) = (1 + rng.below(308 - first), 1 + rng.below(4))
  grid = grid_of(by_ratio(ten_to(first), ten_to(first + decades), decades * share + 1, 3000))
  starts = List.filled_by(decades + 1, decade => ten_to(first + decade))
  expect_close(grid.chunks(share).map(decade => decade[0]), starts, 1e-15)
}

test "a ratio grid may span all the positive doubles" {
  grid = grid_of(by_ratio(5e-324, F64.max_value(), 1050, 1050))
  powers = List.filled_by(1049, i => 1.0.ldexp(2 * i - 1074))
  expect_close(grid, powers + [F64.max_value()], 1e-15)
}

test "a ratio grid with more points than its range has doubles tries each once" {
  x = each(5e-324, 0.3, 1.0.nextafter(0.0), 1.0, F64.max_value().nextafter(0.0))
  next = x.nextafter(F64.infinity())
  expect grid_of(by_ratio(x, x, 11)) == [x]
  expect grid_of(by_ratio(x, next, 11)) == [x, next]
}

fn four_roots(x: F64) -> F64 {
  power = x.log10()
  (power + 7.0) * (power + 6.0) * (power + 4.0) * (power + 3.0)
}

test "a ratio grid finds the roots in the low decades, which an even one misses" {
  report = checked_search(by_ratio(1e-9, 1.0, 50), four_roots)
  expect kinds(report) == "crossing crossing crossing crossing" and report.samples.size <= 100
  expect_close(report.roots.map(root => root.x), [1e-7, 1e-6, 1e-4, 1e-3], 1e-7)

  unmentioned = Request {
    low: 1e-9,
    high: 1.0,
    tolerance: 1e-9,
    resolution: 1e-15,
    grid_points: 50,
    budget: 500,
  }

  even = checked_search(unmentioned, four_roots)
  expect kinds(even) == "crossing crossing" and even.samples.size == 77
  expect_close(even.roots.map(root => root.x), [1e-4, 1e-3], 1e-7)
}

test "a finer ratio grid only pays for its new points" {
  known = checked_search(by_ratio(1e-6, 1.0, 7), _ => 1.0).samples
  expect refusal(by_ratio(1e-6, 1.0, 13, 5), known) == "budget_too_small"

  finer = checked_search_from(by_ratio(1e-6, 1.0, 13, 6), known, _ => 1.0)
  expect finer.new_calls == 6 and kinds(report_of(finer)) == ""
  calls = report_of(finer).samples.filter(sample => not known.has(sample)).map(call => call.x)
  expect_close(calls, List.filled_by(6, i => 3.16228 * ten_to(i - 6)), 1e-6)
}

test "no point that two ratio grids share is paid for again, even if their ranges differ" (
  seed: u64,
) {
  var rng = random.new(seed)
  first = rng.below(600) - 300
  decades = 1 + rng.below(300 - first)
  rough = by_ratio(ten_to(first), ten_to(first + decades), decades + 1, 601)
  known = checked_search(rough, _ => 1.0).samples

  (below, above, share) = (rng.below(8), rng.below(8), 1 + rng.below(3))
  points = (below + decades + above) * share + 1
  needed = points - known.size
  finer = by_ratio(ten_to(first - below), ten_to(first + decades + above), points, needed)
  expect checked_search_from(finer, known, _ => 1.0).new_calls == needed
}

test "a known sample doesn't cost the low decades their points" {
  request = by_ratio(1e-30, 1.0, 31)
  progress = checked_search_from(request, [Sample { x: 3e-25, value: 1.0 }], _ => 1.0)
  expect progress.new_calls == 31
}
