// Where the calls go, by the rules in NOTES.md.

import ../src/request { Request }
import ./helpers/reports { expect_suspects }
import ./helpers/requests { over }
import ./helpers/searches { checked_search }

// Returns the inputs that were tried after the grid, in the order of the calls.
fn later_inputs(request: Request, formula: fn(F64) -> F64) -> List<F64> {
  var inputs = List<F64>()
  _ = checked_search(request, x => {
    inputs.push(x)
    formula(x)
  })

  inputs[request.grid_points..]
}

test "sign changes get calls first, then dips, then edges" {
  // The edge is at 1.5, the dip at 4.3 and the sign change at 8.5, so x gives the opposite order.
  inputs = later_inputs(over(0.0, 10.0), x => {
    if x < 1.5 { F64.nan() } else { (x - 4.3).powi(2) * (x - 8.5) }
  })

  var places =
    inputs.map(x => if x > 8.0 { "sign change" } else if x > 3.0 { "dip" } else { "edge" })
  places.dedup()
  expect places[..3] == ["sign change", "dip", "edge"]
}

test "a lead gets 12 calls in the first round, and twice as many in each later one" {
  request = over(0.0, 2.0, 3, resolution: 0.0)
  inputs = later_inputs(request, x => if 0.3 < x < 1.3 { 1.0 } else { -1.0 })
  expect inputs.chunks_by(x => x < 1.0).map(turn => turn.size)[..4] == [12, 12, 24, 24]
}

test "a coarse resolution is sharpened to 1/256 of a grid step" {
  request = over(0.0, 10.0, resolution: 5.0)
  report = checked_search(request, x => if x > 4.3 { F64.nan() } else { 1.0 })
  shown = report.unexamined[0].evidence.samples
  expect shown[0].x <= 4.3 < shown[1].x <= shown[0].x + 1.0 / 256.0
  expect report.samples.size <= 11 + 9
}

test "a dip is followed if it could reach zero at 100 times its slope" {
  expect not later_inputs(over(0.0, 10.0), x => 99.0 + (x - 5.0).abs()).is_empty()
  expect later_inputs(over(0.0, 10.0), x => 101.0 + (x - 5.0).abs()).is_empty()
}

test "the edge of a stretch of zeros isn't narrowed where the values are within tolerance" {
  expect later_inputs(over(0.0, 10.0), x => if x < 4.3 { 0.0 } else { 1e-10 }).size <= 10
}

test "no call is spent inside an undefined stretch that's right beside a sign change" {
  top = F64.max_value()
  request = Request { ..over(-top, top, 5), tolerance: 1e-12, resolution: 1e300, budget: 100 }
  _ = checked_search(request, x => (x + 1.0).sqrt() - 7.0)

  step = checked_search(over(0.0, 10.0), x => {
    if x < 4.0 { F64.nan() } else if x == 4.0 { -1.0 } else { 1.0 }
  })

  expect_suspects(step, [(:jump, 4.0)])
}
