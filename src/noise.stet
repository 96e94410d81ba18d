// Tells the formula's features from its noise, which may be up to half the tolerance. Noise makes
// ripples that look like dips, floors and zeros that come by chance, and wrong signs beside a root.

part of survey

// A dip may be a ripple if there are this many others nearby.
const dips_in_noise = 3

// A zero may have come by chance if this many others are close behind it. One may just be the other
// root of a pair.
const zeros_in_noise = 2

// A gap beside a root needs no look if the formula would rise by no more than this many tolerances
// across it. The calls that make it so aim for a height that's well inside that.
const clear_rise = 16.0
const aimed_rise = 4.0

// Noise makes dips wherever samples are close, and following one makes more. So where several dips
// are parted by no more than the tolerance, all but the lowest are taken for ripples of noise.
fn Survey.is_ripple(self, index: Size) -> Bool {
  require index < @samples.size

  height = @samples[index].height()
  top = height + @request.tolerance
  first = @walk(index, :left, sample => sample.height() <= top, nearby_samples)
  last = @walk(index, :right, sample => sample.height() <= top, nearby_samples)
  if not @between(first, last).any(sample => sample.height() < height) { return false }

  var other_dips = 0
  for at in first..last + 1 {
    if at != index and @is_below_neighbors(at) { other_dips += 1 }
  }

  other_dips >= dips_in_noise
}

fn Survey.is_below_neighbors(self, index: Size) -> Bool {
  require index < @samples.size

  [index - 1, index + 1].all(beside => {
    @samples.get(beside) is some(neighbor) and neighbor.height() > @samples[index].height()
  })
}

// A corner's stairs only climb, but rounded noise has floors everywhere. This counts how often the
// samples close beside a floor turn back down.
fn Survey.count_crests(self, end: Size, outward: Direction) -> Size {
  require end < @samples.size
  claim result <= nearby_samples

  start = @samples[end]
  last = @walk(end, outward, sample => @request.is_fine(Gap.joining(start, sample)), nearby_samples)
  var path = copy @between(end, last)
  if outward is :left { path.reverse() }

  var crests = 0, stair = start, is_climbing = true
  for sample in path[1..] {
    if is_one_stair(stair, sample) { continue }

    if is_climbing and sample.height() < stair.height() { crests += 1 }
    (stair, is_climbing) = (sample, sample.height() > stair.height())
  }

  crests
}

// Rounding can make a formula zero again and again near a root, and a call beside each such zero
// would creep through them all. So a zero isn't lone if others are closer behind it than the far
// end of its gap, and that gap is halved instead.
fn Survey.is_lone_zero(self, end: Size, outward: Direction, gap: Gap) -> Bool {
  require end < @samples.size

  if not @is_zero(end) or @is_zero(end + outward.step) { return false }

  x = @samples[end].x
  last = @walk(end, outward, sample => (sample.x - x).abs() < gap.width(), nearby_samples)
  @between(end, last).count(sample => sample.value == 0.0 and sample.x != x) < zeros_in_noise
}

// Returns true if a gap whose ends agree in sign leads away from a root, and they may only agree
// through noise.
fn Survey.may_hide_crossing(self, index: Size, gap: Gap) -> Bool {
  require index < @samples.size - 1

  if gap.best().height() > @request.tolerance / 2.0 { return false }
  if @request.are_ends_near_zero(gap) or @request.is_resolved(gap) { return false }

  (inner, outer) = @ends_by_height(index)
  if @dip_to_follow(inner) is not none or @is_crossing_in_step(inner, outer) { return false }

  // The outer end may be low just because the crossing is near it, so the slope beyond it counts.
  next = @samples.get(outer + Direction.between(inner, outer).step) else return true
  beyond = Gap.joining(@samples[outer], next)
  rise = (beyond.right.value - beyond.left.value).abs() * (gap.width() / beyond.width())
  limit = clear_rise * @request.tolerance
  not (@samples[outer].height() <= limit and rise <= limit)
}

// Returns true if the formula plainly changes sign across this root, between two grid points. It
// would take three roots in that step to hide one, so the commonest kind of root costs no look.
fn Survey.is_crossing_in_step(self, inner: Size, outer: Size) -> Bool {
  require inner < @samples.size, outer < @samples.size

  inward = Direction.between(outer, inner)
  end = @band_end(inner, inward)
  across = @samples.get(end + inward.step) else return false
  Gap.joining(across, @samples[outer]).changes_sign()
    and not @request.meets_grid(Gap.joining(@samples[inner], @samples[end]))
}

// Looks for the place where the formula has just left the tolerance, going by the root's order.
// Where that would add little to the stretch that's been seen to be within tolerance, it takes the
// geometric mean of that stretch and the gap, so that it can't creep.
fn Survey.input_past_noise(self, index: Size, gap: Gap) -> F64 {
  require index < @samples.size - 1

  (inner, outer) = @ends_by_height(index)
  x = @samples[inner].x
  fall = aimed_rise * @request.tolerance / @samples[outer].height()
  least = max(@request.resolution_in(gap) / 2.0, x.abs() * F64.epsilon())
  guess = max(fall.pow(1.0 / @order_of_root(inner, outer)) * gap.width(), least)

  seen = (x - @samples[@band_end(inner, Direction.between(outer, inner))].x).abs()
  step = if guess > 2.0 * seen { guess } else { seen.sqrt() * gap.width().sqrt() }
  x + min(step, golden_section * gap.width()).copysign(@samples[outer].x - x)
}

// Returns 1 if the next two samples suggest a simple root, 2 for a double one, and so on. Too low
// an order would put a call in the noise, whose sign changes all have to be narrowed.
fn Survey.order_of_root(self, inner: Size, outer: Size) -> F64 {
  require inner < @samples.size, outer < @samples.size

  beyond = outer + Direction.between(inner, outer).step
  if not @is_lower(outer, beyond) { return 1.0 }

  (root, near, far) = (@samples[inner], @samples[outer], @samples[beyond])
  exponent = (far.value / near.value).ln() / ((far.x - root.x) / (near.x - root.x)).ln()
  max(exponent.round(), 1.0)
}

// Goes on from a sample that's within tolerance, and returns the index of the last one that is.
fn Survey.band_end(self, index: Size, toward: Direction) -> Size {
  require index < @samples.size

  @walk(index, toward, sample => @request.is_near_zero(sample))
}
