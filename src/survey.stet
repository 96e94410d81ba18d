// Reads the samples so far, and says where to look next. It goes by the samples alone, and not by
// how they came to be taken.

part floors, noise, sides, stairs, twins, walk

import ./dip { Dip, could_reach_zero, golden_section, least_step }
import ./report { needs_narrowing }
import ./request { Request }
import ./sample { Gap, Sample, has_no_repeats, is_among, is_in_order, is_one_stair, is_untried }
import ./trend { Trend, steps_to_judge, trend }

pub type Survey { pub readonly request: Request, pub readonly samples: List<Sample> }
  claim @request.grid_points >= 2
  claim is_in_order(@samples)
  claim every sample in @samples { not sample.x.is_nan() }

// A sign change is only judged once each side has a sample within this many widths of it.
const judging_distance = 4.0

// No gap between samples near zero is left wider than this part of the run that it's in. That's
// more than either golden section, so one probe is enough.
const widest_hump = 0.7

// A place that needs more calls.
pub type Lead =
  | sign_change(Gap)
  | dip(Dip)
  // The boundary of a stretch where the formula is undefined, infinite or exactly zero.
  | edge(Gap)
  // A gap that needs just one call, at this input, to show what it holds. For a sign change, the
  // input is beside the gap.
  | probe(F64)

// There's an untried input for the lead to begin with.
pub spec fn Lead.is_open_in(self, samples: [Sample]) -> Bool {
  match self {
    :sign_change(gap) | :edge(gap) => gap.has_room() and gap.is_open_in(samples)
    :dip(dip) => dip.is_open_in(samples)
    :probe(x) => is_untried(x, samples)
  }
}

// The order of the samples makes no difference to that.
pub proof fn stays_open(lead: Lead, samples: [Sample], reordered: [Sample]) {
  require lead.is_open_in(samples)
  require every sample in samples { is_among(sample, reordered) }
  require every sample in reordered { is_among(sample, samples) }
  claim lead.is_open_in(reordered)
}

pub fn Lead.rank(self) -> Int {
  match self {
    :sign_change(_) => 0
    :dip(_) => 1
    :probe(_) => 2
    :edge(_) => 3
  }
}

pub fn Survey.new(request: Request, samples: [Sample]) -> Survey {
  proved require request.grid_points >= 2
  proved require every sample in samples { not sample.x.is_nan() }
  proved require has_no_repeats(samples)

  Survey { request, samples: samples.sorted_by(sample => sample.x) }
}

pub fn Survey.renew(edit self, samples: [Sample]) {
  proved require every sample in samples { not sample.x.is_nan() }
  proved require has_no_repeats(samples)
  claim @is_of((old self).request, samples)

  // Freeing the old list first keeps a large search from holding both.
  @samples = []
  @samples = samples.sorted_by(sample => sample.x)
}

// It has just these samples, in whatever order they're given.
pub spec fn Survey.is_of(self, request: Request, samples: [Sample]) -> Bool {
  identical(@request, request)
    and @samples.size == samples.size
    and (every sample in @samples { is_among(sample, samples) })
    and every sample in samples { is_among(sample, @samples) }
}

// Surveys some neighboring samples as if there were no others. Returns none if they aren't in
// order.
pub fn Survey.of_part(request: Request, take samples: List<Sample>) -> Survey? {
  proved require request.grid_points >= 2

  if samples.any(sample => sample.x.is_nan()) { return none }
  for index in 1..samples.size {
    if not samples[index - 1].x < samples[index].x { return none }
  }

  Survey { request, samples }
}

// Returns the gap that begins at a sample, or none if there isn't one.
pub fn Survey.gap(self, index: Int) -> Gap? {
  if not 0 <= index < @samples.size - 1 { return none }
  Gap { left: @samples[index], right: @samples[index + 1] }
}

pub spec fn Survey.is_settled(self) -> Bool {
  every index in 0..@samples.size { @gap_lead(index) is none and @dip_to_follow(index) is none }
}

// Returns all the leads, with those that are likeliest to hold a root first.
pub fn Survey.leads(self) -> List<Lead> {
  claim every lead in result { lead.is_open_in(@samples) }
  claim if result.is_empty() { @is_settled() }

  var leads = List<Lead>()
  for index in 0..@samples.size { @add_leads(index, edit leads) }

  leads.sort_by_int(lead => lead.rank())
  leads
}

// Adds the leads of the gap that begins at a sample, and of the dip whose bottom it is.
pub inline fn Survey.add_leads(self, index: Size, edit leads: List<Lead>) {
  if @gap_lead(index) is some(lead) { leads.push(lead) }
  if @dip_to_follow(index) is some(dip) { leads.push(@dip_lead(index, dip)) }
}

// Returns what's to be done in the gap that begins at a sample, which goes by the values at its
// ends.
pub fn Survey.gap_lead(self, index: Size) -> Lead? {
  claim if result is some(lead) { lead.is_open_in(@samples) }
  claim if @request.tolerance.is_finite() and @gap(index) is some(gap) and result is none {
    not needs_narrowing(gap.left, gap.right, @request.resolution)
  }

  gap = try @gap(index)
  if gap.changes_sign() { return @sign_change_lead(index, gap) }
  if not gap.has_room() { return none }

  // Two ends that are near zero may be of any kinds, so this comes before telling those apart.
  if @may_hide_hump(index, gap) { return :probe(off_center(gap)) }
  if gap.keeps_sign() {
    return :probe(gap.inside(try @input_for_hidden_root(index, gap)))
  }

  if gap.left.region() == gap.right.region() { none } else { @edge_lead(index, gap) }
}

// A periodic formula could have a root in the middle of a gap too.
fn off_center(gap: Gap) -> F64 { gap.inside(gap.left.x + golden_section * gap.width()) }

// Returns where to look for a root between two samples of one sign, if there's reason to. A gap
// gets one probe in a round, so the first reason that applies chooses the input.
inline fn Survey.input_for_hidden_root(self, index: Size, gap: Gap) -> F64? {
  require index < @samples.size - 1

  // A floor that the samples show as they stand needs no twins or stairs to be looked past.
  if @is_plain_floor(index, gap) { return off_center(gap) }

  // Twins that tie look like a stair too, so their slope is checked before they're taken for one.
  if @may_have_twins_near(index) and @is_floor_among_twins(index, gap) {
    return @probe_of_next_sign_change(index) else @input_past_twins(index)
  }

  if @is_stair_floor(index, gap) { return @input_beside_stair(index) }

  // This looks beside a root that's found already, so it gives way to any dip that's still open.
  if @may_hide_crossing(index, gap) { @input_past_noise(index, gap) } else { none }
}

// A sign change that's as narrow as the resolution may still be a steep root, so it's only settled
// once it has come within tolerance, or plainly isn't going to.
fn Survey.sign_change_lead(self, index: Size, gap: Gap) -> Lead? {
  require index < @samples.size - 1

  narrowing: Lead? = if gap.has_room() { :sign_change(gap) } else { none }
  if gap.has_room() and not @request.is_resolved(gap) { return narrowing }
  if @request.is_near_zero(gap.best()) { return none }

  trends = @trends(index, index + 1, :past_twins)
  if trends.any(side => side.nears_zero()) { return narrowing }

  // An end that was close from the start has only distant samples behind it, and those show the
  // formula's shape at large, not what it does here.
  if @gap(index - 1) is some(before) and needs_probe(before, gap) {
    return :probe(before.inside(gap.left.x - 2.0 * gap.width()))
  }

  if @gap(index + 1) is some(after) and needs_probe(after, gap) {
    return :probe(after.inside(gap.right.x + 2.0 * gap.width()))
  }

  is_plain = trends.has(:blowing_up) or (trends.has(:level) and not trends.has(:rising))
  if is_plain { none } else { narrowing }
}

// A side whose ends differ in kind has a lead of its own, so it's left to that one.
fn needs_probe(side: Gap, sign_change: Gap) -> Bool {
  side.left.region() == side.right.region()
    and side.has_room()
    and side.width() > judging_distance * sign_change.width()
}

// A sign change on each side of a gap may probe it, and a third call there could fall between two
// failures. So twins share a call with the one on the right, whose input this returns.
fn Survey.probe_of_next_sign_change(self, index: Size) -> F64? {
  require index < @samples.size - 1

  next = try @gap(index + 1)
  if not next.changes_sign() { return none }

  :probe(input) = try @sign_change_lead(index + 1, next) else return none
  if input < next.left.x { input } else { none }
}

// The gap's ends are different kinds of value, and one of them is zero, infinite or a failure.
fn Survey.edge_lead(self, index: Size, gap: Gap) -> Lead? {
  require index < @samples.size - 1

  if @is_edge_settled(index, gap) { return none }
  if @is_lone_zero(index, :left, gap) { return :probe(@beside(gap.left, gap.right)) }
  if @is_lone_zero(index + 1, :right, gap) { return :probe(@beside(gap.right, gap.left)) }
  :edge(gap)
}

// A formula may reach zero just as it ceases to be defined, as a square root does, so an edge is
// followed past the resolution while the values are falling.
fn Survey.is_edge_settled(self, index: Size, gap: Gap) -> Bool {
  require index < @samples.size - 1

  if @request.are_ends_near_zero(gap) { return true }
  if not @request.is_resolved(gap) { return false }
  @request.is_near_zero(gap.best())
    or not @trends(index, index + 1, :past_twins).any(side => side.nears_zero())
}

// Two samples near zero may be one root, or separate roots that were hit by chance. So no gap
// between such samples is left to make up most of a grid step, or most of the run that it's in.
fn Survey.may_hide_hump(self, index: Size, gap: Gap) -> Bool {
  require index < @samples.size - 1

  if not @request.are_ends_near_zero(gap) or @request.is_resolved(gap) { return false }
  if @request.is_wide(gap) { return true }

  var run = gap
  for sample in reverse @samples[..index] {
    if not @request.is_near_zero(sample) or gap.width() <= widest_hump * run.width() { break }
    run.left = sample
  }

  for sample in @samples[index + 1..] {
    if not @request.is_near_zero(sample) or gap.width() <= widest_hump * run.width() { break }
    run.right = sample
  }

  gap.width() > widest_hump * run.width()
}

fn Survey.is_zero(self, index: Int) -> Bool { @samples.get(index)?.value == 0.0 }

// A zero has no sign, so it can hide a sign change in the gap next to it, or be one of a stretch of
// zeros. One call right beside it shows which.
fn Survey.beside(self, zero: Sample, neighbor: Sample) -> F64 {
  gap = Gap.joining(zero, neighbor)
  x = zero.x + (@request.resolution_in(gap) / 2.0).copysign(neighbor.x - zero.x)
  if gap.has(x) { x } else { gap.inside(zero.x.nextafter(neighbor.x)) }
}

// Returns the dip whose bottom is this sample, if it needs a closer look.
pub fn Survey.dip_to_follow(self, index: Size) -> Dip? {
  claim if result is some(dip) { dip.is_open_in(@samples) }
  claim if result is not none {
    index < @samples.size
      and @samples[index].is_ordinary()
      and @rim(index, index - 1) is not none
      and @rim(index, index + 1) is not none
  }

  bottom = try @samples.get(index)
  if not bottom.is_ordinary() { return none }

  first = try @rim(index, index - 1)
  last = try @rim(index, index + 1)
  @dip_between(first, index, last)
}

// Returns the dip with this bottom and these rims, if it needs a closer look.
fn Survey.dip_between(self, first: Size, index: Size, last: Size) -> Dip? {
  require first < @samples.size, index < @samples.size, last < @samples.size

  dip = Dip { left: @samples[first], bottom: @samples[index], right: @samples[last] }
  if not dip.has_room() or not dip.may_hide_root(@request) { return none }
  if @request.is_fine(dip.span()) and @is_ripple(index) { return none }
  if @leads_down(index, first) or @leads_down(index, last) { return none }
  if @is_worth_narrowing(first, index, last) { dip } else { none }
}

fn Survey.is_worth_narrowing(self, first: Size, index: Size, last: Size) -> Bool {
  require first < @samples.size, index < @samples.size, last < @samples.size

  if not @request.is_resolved(Gap { left: @samples[first], right: @samples[last] }) { return true }

  // It's followed past the resolution while it heads for zero. That has to be steady, because in
  // noise each call makes new dips, and there would be no end to them.
  not @request.is_near_zero(@samples[index]) and @trends(first, last, :down_stairs).has(:vanishing)
}

// Returns the index of a dip's rim on one side. That's the bottom's neighbor if it's further from
// zero with the same sign, or the bottom itself if there's no finite sample beside it.
fn Survey.rim(self, bottom: Size, beside: Int) -> Size? {
  require bottom < @samples.size

  neighbor = @samples.get(beside) else return bottom
  if not neighbor.value.is_finite() { return bottom }

  if @is_lower(bottom, beside) { beside } else { none }
}
