// Builds the requests that tests use.

import ../../src/request { Request }

// A request that suits most tests.
pub fn over(low: F64, high: F64, grid_points: Int = 11) -> Request {
  Request { low, high, tolerance: 1e-9, resolution: 1e-9, grid_points, budget: 2000 }
}

// The same with a budget, and a coarser resolution.
pub fn request_for(low: F64, high: F64, grid_points: Int, budget: Int) -> Request {
  Request { ..over(low, high, grid_points), resolution: 1e-8, budget }
}

// A request whose grid points are the whole numbers from 0 to 10.
pub fn ten_steps(resolution: F64) -> Request {
  Request { ..over(0.0, 10.0), resolution, budget: 500 }
}

// A request for a grid that's spaced by ratio.
pub fn by_ratio(low: F64, high: F64, grid_points: Int, budget: Int = 500) -> Request {
  Request { low, high, tolerance: 1e-9, resolution: 1e-15, grid_points, budget, spacing: :ratio }
}
