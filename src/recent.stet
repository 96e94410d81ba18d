// Finds the leads near the latest calls, without surveying all the samples again. Following one
// lead may show just one more, over and over, and a whole survey for each would take quadratic
// time.

import ./sample { Sample }
import ./survey { Lead, Survey }

// The samples that have been taken since a survey. Each batch is in order of x, and is over four
// times the size of the next, so there are few to look in and a sample is seldom moved. A SortedMap
// would do, but it isn't proved not to panic.
pub type Recent { batches: List<List<Sample>> }

pub fn Recent.new() -> Recent { Recent { batches: [] } }

// A window has this many samples on each side of a call at first, and is widened if it has no lead.
const first_window = 64

// Takes in a round's calls, which make `total` samples in all, and returns the nearest leads to
// them. It gives up, and returns no leads, once a whole survey would be about as quick.
pub fn Recent.leads_after(edit self, calls: [Sample], total: Size, survey: Survey) -> List<Lead> {
  widest = total / max(calls.size, 1) / 4
  if widest < first_window { return [] }

  @add(calls)
  inputs = calls.map(call => call.x).sorted_by(x => x)
  var window = first_window
  while window <= widest {
    decreases widest - window

    leads = @leads_near(inputs, window, survey)
    if not leads.is_empty() { return leads }
    window *= 4
  }

  []
}

fn Recent.add(edit self, calls: [Sample]) {
  var batch = copy calls
  while @batches.last() is some(last) and last.size <= 4 * batch.size {
    decreases @batches.size

    batch.append(@batches.pop() else break)
  }

  batch.sort_by(sample => sample.x)
  @batches.push(batch)
}

// A lead depends on the samples around it, so only the middle quarter of each window is judged.
fn Recent.leads_near(self, inputs: [F64], window: Size, survey: Survey) -> List<Lead> {
  reach = window / 4
  var leads = List<Lead>(), done = -F64.infinity()
  for x in inputs {
    near = Survey.of_part(survey.request, @around(x, window, survey)) else continue
    center = near.samples.partition_point(sample => sample.x < x)
    for index in max(center - reach, 0)..min(center + reach, near.samples.size) {
      if near.samples[index].x <= done { continue }

      done = near.samples[index].x
      near.add_leads(index, edit leads)
    }
  }

  leads.sort_by_int(lead => lead.rank())
  leads
}

// Returns up to `count` samples on each side of `x`, in order.
fn Recent.around(self, x: F64, count: Size, survey: Survey) -> List<Sample> {
  var near = copy slice_around(survey.samples, x, count)
  for batch in @batches { near.extend(slice_around(batch, x, count)) }
  near.sort_by(sample => sample.x)
  slice_around(near, x, count)
}

fn slice_around(samples: [Sample], x: F64, count: Size) -> [Sample] {
  at = samples.partition_point(sample => sample.x < x)
  samples[max(at - count, 0)..min(at + count, samples.size)]
}
