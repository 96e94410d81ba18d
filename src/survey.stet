// Reads the samples so far, and says where to look next. It goes by the samples alone, and not by
// how they came to be taken.

import ./request { Request }
import ./sample { Gap, Sample }
import ./trend { Trend, steps_to_judge, trend }

// The samples are in order of x.
pub data Survey { request: Request, samples: List<Sample> }

// A place that needs more calls.
pub type Lead = sign_change(Gap)

pub fn Survey.new(request: Request, samples: [Sample]) -> Survey {
  Survey { request, samples: samples.sorted_by(sample => sample.x) }
}

// Returns the gap that begins at a sample, or none if there isn't one.
pub fn Survey.gap(self, index: Int) -> Gap? {
  if not 0 <= index < @samples.size - 1 { return none }
  Gap { left: @samples[index], right: @samples[index + 1] }
}

pub fn Survey.leads(self) -> List<Lead> {
  var leads = List<Lead>()
  for index in 0..@samples.size {
    if @gap_lead(index) is some(lead) { leads.push(lead) }
  }

  leads
}

pub fn Survey.gap_lead(self, index: Size) -> Lead? {
  gap = try @gap(index)
  if gap.has_room() and gap.changes_sign() and not @is_sign_change_settled(index, gap) {
    return :sign_change(gap)
  }

  none
}

// A sign change that's as narrow as the resolution may still be a steep root, so it's only settled
// once it has come within tolerance, or plainly isn't going to.
fn Survey.is_sign_change_settled(self, index: Size, gap: Gap) -> Bool {
  if gap.width() > @request.resolution { return false }
  if @request.is_near_zero(gap.best()) { return true }

  trends = @trends(index, index + 1)
  trends.any(side => side is not :unknown) and not trends.any(side => side is :falling | :rising)
}

// Returns the trends on the left and the right of the place between two samples.
pub fn Survey.trends(self, first: Size, last: Size) -> [Trend; 2] {
  require first <= last < @samples.size

  left = @samples[..=first].last_items(steps_to_judge + 1).reversed()
  right = @samples[last..].first_items(steps_to_judge + 1)
  [trend(left, @samples[last].x), trend(right, @samples[first].x)]
}
