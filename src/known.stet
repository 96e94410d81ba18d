// The samples that the caller already has.

import ./request { BadRequest, Request }
import ./sample { Sample, is_among, is_in_order }

// Those that are in the range, in order and without repeats.
pub type Known { pub readonly request: Request, pub readonly samples: List<Sample> }
  claim is_in_order(@samples)
  claim every sample in @samples {
    sample.x.is_finite() and @request.low <= sample.x <= @request.high
  }

pub fn Known.new(request: Request, given: [Sample]) -> Known fails BadRequest {
  claim succeeds == are_consistent(given, request)
  claim if succeeds {
    identical(result.request, request) and result.samples.size <= given.size
  }

  claim if succeeds { keeps_all(result.samples, given, request) }
  claim if succeeds {
    every sample in result.samples { is_among(sample, given) }
  }

  if given.any(sample => not sample.x.is_finite()) { fail :bad_known_input }

  in_range = given.filter(sample => request.low <= sample.x <= request.high)
  var samples = List<Sample>()
  sorted = in_range.sorted_by(sample => sample.x)
  for done, sample in sorted {
    invariant is_in_order(samples) and samples.size <= done
    invariant every kept in samples { is_among(kept, sorted[..done]) }

    invariant keeps_all(samples, sorted[..done], request)

    if samples.last() is some(last) and last.x == sample.x {
      if not is_same_answer(last.value, sample.value) { fail :conflicting_samples }
    } else {
      samples.push(sample)
    }
  }

  Known { request, samples }
}

fn is_same_answer(a: F64, b: F64) -> Bool { a == b or (a.is_nan() and b.is_nan()) }

// Returns true if this point of the grid needs no call.
pub fn Known.has_grid_point(self, index: Int) -> Bool {
  require 0 <= index < @request.grid_points
  claim if @request.fault() is none { result == is_known(@request, index, @samples) }

  if @samples.is_empty() { return false }

  x = @request.grid_point(index)
  reach = if index == 0 or index == @request.grid_points - 1 { 0.0 } else { @request.grid_slack(x) }
  above = @samples.partition_point(sample => sample.x < x)
  prove every i in above..@samples.size {
    @samples[above].x - x <= @samples[i].x - x or not x.is_finite()
  } by {
    is_no_nearer(x, @samples[above].x, @samples[i].x)
  }

  prove every i in 0..above {
    x - @samples[above - 1].x <= x - @samples[i].x or not x.is_finite()
  } by {
    is_no_nearer(x, @samples[above - 1].x, @samples[i].x)
  }

  (@samples.get(above) is some(next) and next.x - x <= reach)
    or (@samples.get(above - 1) is some(previous) and x - previous.x <= reach)
}

// Returns true if the budget has a call for each grid point that isn't known. It only counts as far
// as it has to, since the grid may be huge.
pub fn Known.leaves_affordable_grid(self) -> Bool {
  proved require @request.fault() is none
  claim result == (unknown_points(@request, 0, @samples) <= @request.budget)

  if @request.budget >= @request.grid_points { return true }
  if @request.budget < 0 or @samples.is_empty() { return false }

  var left = @request.budget
  for index in 0..@request.grid_points {
    invariant left >= 0
    invariant @request.budget - left + unknown_points(@request, index, @samples)
      == unknown_points(@request, 0, @samples)

    if @has_grid_point(index) { continue }
    if left == 0 { return false }
    left -= 1
  }

  true
}

// Each input is finite, and no input in the range has two different values.
pub spec fn are_consistent(given: [Sample], request: Request) -> Bool {
  opaque
  every a in given {
    a.x.is_finite() and every b in given {
      if request.low <= a.x <= request.high and a.x == b.x { agree(a, b) }
    }
  }
}

// Each given sample that's in the range is among the samples, or one that says the same is.
pub spec fn keeps_all(samples: [Sample], given: [Sample], request: Request) -> Bool {
  every sample in given {
    if request.low <= sample.x <= request.high {
      any kept in samples { agree(kept, sample) }
    }
  }
}

pub proof fn still_keeps_all(known: Known, samples: [Sample], given: [Sample]) {
  require keeps_all(known.samples, given, known.request)
  require every sample in known.samples { is_among(sample, samples) }
  claim keeps_all(samples, given, known.request)
}

spec fn agree(a: Sample, b: Sample) -> Bool {
  a.x == b.x and if a.value.is_nan() { b.value.is_nan() } else { a.value == b.value }
}

// An input in the range equals this grid point, or is close to it if it isn't an end.
pub spec fn is_known(request: Request, index: Int, given: [Sample]) -> Bool {
  opaque
  if not 0 <= index < request.grid_points { return false }

  point = request.grid_point(index)
  is_inner = 0 < index < request.grid_points - 1
  any sample in given {
    distance = if sample.x < point { point - sample.x } else { sample.x - point }
    request.low <= sample.x <= request.high
      and (sample.x == point or (is_inner and distance <= request.grid_slack(point)))
  }
}

// Counts the grid points from `first` on that aren't known.
pub spec fn unknown_points(request: Request, first: Int, given: [Sample]) -> Int {
  decreases request.grid_points - first
  claim 0 <= result <= max(request.grid_points - first, 0)
  claim if given.size == 0 { result == max(request.grid_points - first, 0) }

  if first >= request.grid_points { return 0 }
  Int(not is_known(request, first, given)) + unknown_points(request, first + 1, given)
}

// Leaving out the repeats and what's outside the range makes no difference to the grid.
pub proof fn covers_same_points(known: Known, given: [Sample], first: Int) {
  require keeps_all(known.samples, given, known.request)
  require every sample in known.samples { is_among(sample, given) }
  decreases known.request.grid_points - first
  claim every index in first..known.request.grid_points {
    is_known(known.request, index, known.samples) == is_known(known.request, index, given)
  }

  claim unknown_points(known.request, first, known.samples)
    == unknown_points(known.request, first, given)

  if first < known.request.grid_points {
    covers_same_point(known, given, first)
    covers_same_points(known, given, first + 1)
  }
}

proof fn covers_same_point(known: Known, given: [Sample], index: Int) {
  require keeps_all(known.samples, given, known.request)
  require every sample in known.samples { is_among(sample, given) }
  claim is_known(known.request, index, known.samples) == is_known(known.request, index, given)
}

proof fn is_no_nearer(x: F64, near: F64, far: F64) {
  claim if x.is_finite() and near.is_finite() and far.is_finite() {
    (if near <= far { near - x <= far - x }) and if far <= near { x - near <= x - far }
  }
}
