// Builds the requests and the known samples that tests use.

import ../../src/request { Request }
import ../../src/sample { Sample }

pub fn over(
  low: F64,
  high: F64,
  grid_points: Int = 11,
  budget: Int = 2000,
  resolution: F64 = 1e-9,
) -> Request {
  Request { low, high, tolerance: 1e-9, resolution, grid_points, budget }
}

// The resolution is fine enough for the low decades.
pub fn by_ratio(low: F64, high: F64, grid_points: Int, budget: Int = 500) -> Request {
  Request { ..over(low, high, grid_points, budget, resolution: 1e-15), spacing: :ratio }
}

// Makes known samples from pairs of an input and a value.
pub fn samples_at(pairs: [(F64, F64)]) -> List<Sample> {
  pairs.map(((x, value)) => Sample { x, value })
}
