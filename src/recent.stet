// Finds the leads near the latest calls, without surveying all the samples again. Following one
// lead may show just one more, over and over, and a whole survey for each would take quadratic
// time.

import sorted { SortedMap }
import ./sample { Sample }
import ./survey { Lead, Survey }

// The samples that have been taken since a survey, in order of x.
pub type Recent { by_x: SortedMap<u64, Sample> }

pub fn Recent.new() -> Recent { Recent { by_x: SortedMap.new() } }

// Leads are looked for within this many samples of a call, and then further and further off.
const first_reach = 16

// They're judged among this many times as many samples, since a lead depends on those around it.
const context = 4

// Takes in the calls of a round, and returns the nearest leads to them. It gives up, and returns
// none, once a whole survey would be about as quick.
pub fn Recent.leads_after(edit self, calls: [Sample], survey: Survey) -> List<Lead> {
  most_reach = (survey.samples.size + @by_x.size) / max(calls.size, 1) / (4 * context)
  if most_reach < first_reach { return [] }

  for call in calls { _ = @by_x.put(call.x.ordered_bits(), call) }

  inputs = calls.map(call => call.x).sorted_by(x => x)
  var reach = first_reach
  while reach <= most_reach {
    invariant reach > 0
    decreases most_reach - reach

    leads = @leads_near(inputs, reach, survey)
    if not leads.is_empty() { return leads }
    reach *= 4
  }

  []
}

fn Recent.leads_near(self, inputs: [F64], reach: Size, survey: Survey) -> List<Lead> {
  var leads = List<Lead>(), done = -F64.infinity()
  for x in inputs {
    near = Survey.of_part(survey.request, @around(x, context * reach, survey)) else continue
    center = near.samples.partition_point(sample => sample.x < x)
    for index in max(center - reach, 0)..min(center + reach, near.samples.size) {
      if near.samples[index].x <= done { continue }

      done = near.samples[index].x
      near.add_leads(index, edit leads)
    }
  }

  leads.sort_by_int(lead => lead.rank())
  leads
}

// Returns up to `count` samples on each side of `x`, in order.
fn Recent.around(self, x: F64, count: Size, survey: Survey) -> List<Sample> {
  at = survey.samples.partition_point(sample => sample.x < x)
  var before = copy survey.samples[..at].last_items(count)
  for taken, entry in @by_x.iter().less_than(x.ordered_bits()).descending() {
    if taken == count { break }
    before.push(entry.value)
  }

  var after = copy survey.samples[at..].first_items(count)
  for taken, entry in @by_x.iter().at_least(x.ordered_bits()) {
    if taken == count { break }
    after.push(entry.value)
  }

  before.sort_by(sample => sample.x)
  after.sort_by(sample => sample.x)
  before.last_items(count) + after.first_items(count)
}
