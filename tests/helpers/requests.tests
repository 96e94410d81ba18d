// Builds the requests that tests use.

import ../../src/request { Request }

pub fn over(
  low: F64,
  high: F64,
  grid_points: Int = 11,
  budget: Int = 2000,
  resolution: F64 = 1e-9,
) -> Request {
  Request { low, high, tolerance: 1e-9, resolution, grid_points, budget }
}

// The resolution is fine enough for the low decades.
pub fn by_ratio(low: F64, high: F64, grid_points: Int, budget: Int = 500) -> Request {
  Request { ..over(low, high, grid_points, budget, resolution: 1e-15), spacing: :ratio }
}
