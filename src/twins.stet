// Looks past twins, which are samples so close that their inputs may differ only by rounding. Their
// values can tie or be in either order, so they don't show which way the formula slopes.

part of survey

// Seen from some distance, a sample's twins are those that are within this part of that distance
// behind it. It's well under a dip's least step, so following a dip seldom makes twins.
const twin_distance = 1.0 / 256.0

// About how many walls to judge on each side of a gap, however many twins there are.
const most_walls = 8

// A quick test that most gaps fail. It looks at the gap's ends, and at the next sample each way.
inline fn Survey.may_have_twins_near(self, index: Size) -> Bool {
  if not 2 <= index < @samples.size - 3 { return true }

  near = @samples[index - 2..index + 4]
  is_close(near[1], near[0], near[2])
    or is_close(near[2], near[1], near[3])
    or is_close(near[3], near[4], near[2])
    or is_close(near[4], near[5], near[3])
}

// Returns the walls that could stand beyond one end of a gap, if some twins were left out. The foot
// is that end or a twin of it, and the rim is the next sample or a twin of that.
fn Survey.twin_walls(self, end: Size, outward: Direction) -> List<Wall> {
  require end < @samples.size
  claim every wall in result { wall.foot < @samples.size and wall.rim < @samples.size }

  twins = @count_end_twins(end, outward)
  next = end + outward.step * (twins + 1)
  var walls = List<Wall>(), foot = end
  for count in 1..=twins + 1 + @count_twins(next, outward, @samples[end]) {
    at = end + outward.step * count
    may_be_rim = count > twins or @may_twin_be_rim(at, end, outward)
    if may_be_rim and @rim(foot, at) is some(rim) { walls.push(Wall { foot, rim }) }
    if count <= twins and @is_lower(at, foot) { foot = at }
  }

  if walls.size <= most_walls { walls } else { @thin_out(walls) }
}

// A twin of a gap's end may be a rim too, if what's in its way is a much closer twin, of it or of
// the end. Allowing any would make a dip of each cluster in noise.
fn Survey.may_twin_be_rim(self, index: Int, end: Size, outward: Direction) -> Bool {
  require end < @samples.size

  twin = @samples.get(index) else return false
  in_the_way = @samples.get(end + outward.step) else return false
  @are_twins(@samples[end], in_the_way, twin) or @are_twins(twin, in_the_way, @samples[end])
}

// Judging a wall may take a look at every twin, so judging them all would take quadratic time. This
// keeps the tallest of each share, and the last, which has the lowest foot and the furthest rim.
fn Survey.thin_out(self, walls: [Wall]) -> List<Wall> {
  require walls.size > most_walls
  proved require every wall in walls { wall.foot < @samples.size and wall.rim < @samples.size }
  claim every wall in result { wall.foot < @samples.size and wall.rim < @samples.size }

  share = walls.size / most_walls + 1
  var kept = List<Wall>()
  for index, wall in walls {
    if index % share == 0 or index == walls.size - 1 {
      kept.push(wall)
    } else if edit kept.last() is some(tallest) and @rise(wall) > @rise(tallest) {
      tallest = wall
    }
  }

  kept
}

fn Survey.rise(self, wall: Wall) -> F64 {
  require wall.foot < @samples.size, wall.rim < @samples.size

  @samples[wall.rim].height() - @samples[wall.foot].height()
}

// Returns the index of whichever is furthest from zero, of a gap's end and its twins.
fn Survey.highest_twin(self, end: Size, outward: Direction) -> Size {
  require end < @samples.size

  var highest = end
  for count in 1..=@count_end_twins(end, outward) {
    at = end + outward.step * count
    if @is_lower(highest, at) { highest = at }
  }

  highest
}

// Returns true if these samples would make a dip to follow, with those between them left out.
fn Survey.makes_dip_to_follow(self, first: Size, bottom: Size, last: Size) -> Bool {
  require bottom < @samples.size

  (first == bottom or @is_lower(bottom, first))
    and (last == bottom or @is_lower(bottom, last))
    and @dip_between(first, bottom, last) is not none
}

// A dip whose rim is a twin of its bottom is followed a call at a time, as one that twins hide is.
fn Survey.dip_lead(self, index: Size, dip: Dip) -> Lead {
  require index < @samples.size
  claim if dip.is_open_in(@samples) { result.is_open_in(@samples) }

  // This one has its root already, and single calls would make noise dearer.
  if @request.is_near_zero(dip.bottom) { return :dip(dip) }

  for (side, outward) in [(index - 1, Direction.right), (index, Direction.left)] {
    gap = @gap(side) else continue
    if gap.keeps_sign() and gap.has_room() and @count_end_twins(index, outward) > 0 {
      return :probe(gap.inside(@probe_of_next_sign_change(side) else @input_past_twins(side)))
    }
  }

  :dip(dip)
}

// Closes in on the gap's lower end, as following a dip would. But if the gap that's left would be
// too narrow to see that end's twins as twins, it goes right beside them to check their slope.
fn Survey.input_past_twins(self, index: Size) -> F64 {
  require index < @samples.size - 1

  (end, far_end) = @ends_by_height(index)
  x = @samples[end].x
  spread = x - @samples[@last_twin(end, Direction.between(far_end, end), @samples[far_end])].x
  step = least_step * (@samples[far_end].x - x)
  x + if spread / step <= twin_distance { step } else { spread }
}

// Returns the index of a sample's furthest twin on one side, or its own if it has none there.
inline fn Survey.last_twin(self, index: Size, outward: Direction, seen_from: Sample) -> Size {
  require index < @samples.size

  sample = @samples[index]
  @walk(index, outward, twin => @are_twins(sample, twin, seen_from))
}

// There are none if there's no such sample.
inline fn Survey.count_twins(self, index: Int, outward: Direction, seen_from: Sample) -> Size {
  if 0 <= index < @samples.size { (@last_twin(index, outward, seen_from) - index).abs() } else { 0 }
}

// Counts the twins of a gap's end, as seen from its other end.
fn Survey.count_end_twins(self, end: Size, outward: Direction) -> Size {
  @count_twins(end, outward, @samples.get(end - outward.step) else return 0)
}

inline fn Survey.are_twins(self, sample: Sample, twin: Sample, seen_from: Sample) -> Bool {
  if not is_close(sample, twin, seen_from) { return false }

  // The search checks each root with a call half a resolution from it, and has to believe that one.
  pair = Gap.joining(sample, twin)
  twin.region() == sample.region()
    or pair.width() <= max(@request.resolution_in(pair) / 4.0, 1e-15 * sample.x.abs())
}

// Scaling before subtracting avoids an overflow in a huge range.
fn is_close(sample: Sample, other: Sample, origin: Sample) -> Bool {
  (other.x - sample.x).abs() <= (twin_distance * sample.x - twin_distance * origin.x).abs()
}

// Returns true if both samples are finite with the same sign, and the first is nearer to zero.
fn Survey.is_lower(self, index: Int, other: Int) -> Bool {
  sample = @samples.get(index) else return false
  higher = @samples.get(other) else return false
  0.0 < sample.value < higher.value < F64.infinity()
    or -F64.infinity() < higher.value < sample.value < 0.0
}

// Returns the indexes of a gap's ends, with the one that's nearer to zero first.
fn Survey.ends_by_height(self, index: Size) -> (Size, Size) {
  require index < @samples.size - 1

  if @is_lower(index + 1, index) { (index + 1, index) } else { (index, index + 1) }
}
