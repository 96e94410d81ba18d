// Reads the samples so far, and says where to look next. It goes by the samples alone, and not by
// how they came to be taken.

import ./request { Request }
import ./sample { Gap, Sample }

// The samples are in order of x.
pub data Survey { request: Request, samples: List<Sample> }

// A place that needs more calls.
pub type Lead = sign_change(Gap)

pub fn Survey.new(request: Request, samples: [Sample]) -> Survey {
  Survey { request, samples: samples.sorted_by(sample => sample.x) }
}

// Returns the gap that begins at a sample, or none if there isn't one.
pub fn Survey.gap(self, index: Int) -> Gap? {
  if not 0 <= index < @samples.size - 1 { return none }
  Gap { left: @samples[index], right: @samples[index + 1] }
}

pub fn Survey.leads(self) -> List<Lead> {
  var leads = List<Lead>()
  for index in 0..@samples.size {
    if @gap_lead(index) is some(lead) { leads.push(lead) }
  }

  leads
}

pub fn Survey.gap_lead(self, index: Size) -> Lead? {
  gap = try @gap(index)
  if gap.has_room() and gap.changes_sign() and gap.width() > @request.resolution {
    return :sign_change(gap)
  }

  none
}
