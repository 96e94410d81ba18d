// Finds the floor of a dip that no three samples show. The lowest samples may be a gap's two ends,
// twins of those ends, or a stair. Each case finds the floor's walls, and `is_floor` judges them.

part of survey

// The indexes of a sample that may be a dip's bottom, and of its rim on one side. They're the same
// if there's no finite sample on that side.
data Wall { foot: Size, rim: Size }

// At a corner, the stair that's zero is at least a third as wide as a floor of ties around it or
// beside it. So it can't hide in a gap that's no more than this part of the floor.
const narrowest_stair = 0.25

// Returns true if the formula could reach zero in a gap between these walls. Either the feet may
// tie, or it's the last gap before an end and the steep side is beyond it.
fn Survey.is_floor(self, gap: Gap, walls: [Wall], may_tie: Bool) -> Bool {
  proved require every wall in walls { wall.foot < @samples.size and wall.rim < @samples.size }

  (may_tie or (walls.any(wall => wall.rim == wall.foot) and not @request.is_resolved(gap)))
    and walls.any(wall => @is_steep(wall, gap))
}

fn Survey.is_steep(self, wall: Wall, floor: Gap) -> Bool {
  require wall.foot < @samples.size, wall.rim < @samples.size

  slope = Gap.joining(@samples[wall.foot], @samples[wall.rim])
  not @request.are_ends_near_zero(slope)
    and could_reach_zero(floor.best(), slope, floor.width(), @request)
}

// Returns the walls on the left and the right of some samples, or none if a side doesn't rise.
inline fn Survey.walls_around(self, first: Size, last: Size) -> [Wall; 2]? {
  require first < @samples.size, last < @samples.size

  [
    Wall { foot: first, rim: try @rim(first, first - 1) },
    Wall { foot: last, rim: try @rim(last, last + 1) },
  ]
}

// The lowest samples are the gap's own ends.
fn Survey.is_plain_floor(self, index: Size, gap: Gap) -> Bool {
  require index < @samples.size - 1

  walls = @walls_around(index, index + 1) else return false
  is_tie = gap.left.value == gap.right.value
  @is_floor(gap, walls, is_tie) and not @is_in_dip_to_follow(index)
}

// The lowest samples are twins of the gap's ends. With some twins left out, the gap would be a
// floor, or one side of a dip to follow. A gap that's within tolerance has its root already.
fn Survey.is_floor_among_twins(self, index: Size, gap: Gap) -> Bool {
  require index < @samples.size - 1

  if @request.are_ends_near_zero(gap) or @is_in_dip_to_follow(index) { return false }

  (left_walls, right_walls) = (@twin_walls(index, :left), @twin_walls(index + 1, :right))
  (left_top, right_top) = (@highest_twin(index, :left), @highest_twin(index + 1, :right))
  if left_walls.any(wall => @makes_dip_to_follow(wall.rim, wall.foot, right_top)) { return true }
  if right_walls.any(wall => @makes_dip_to_follow(left_top, wall.foot, wall.rim)) { return true }
  if left_walls.is_empty() or right_walls.is_empty() { return false }

  may_tie = left_walls.any(wall => not @is_lower(right_top, wall.foot))
    and right_walls.any(wall => not @is_lower(left_top, wall.foot))
  @is_floor(gap, left_walls + right_walls, may_tie)
}

// The lowest samples are on one stair. The gap is in it or beside it, and has room for a lower one.
fn Survey.is_stair_floor(self, index: Size, gap: Gap) -> Bool {
  require index < @samples.size - 1

  if @request.is_near_zero(gap.best()) { return false }

  (bottom, _) = @ends_by_height(index)
  widest = gap.width() / narrowest_stair
  first = @stair_end(bottom, :left, widest) else return false
  last = @stair_end(bottom, :right, widest) else return false
  if first == last or not @samples[last].x - @samples[first].x < widest { return false }

  // One crest may just part this corner from another.
  walls = @walls_around(first, last) else return false
  @is_floor(gap, walls, may_tie: true)
    and @dip_to_follow(bottom) is none
    and @count_crests(first, :left) + @count_crests(last, :right) <= 1
    and @is_worth_narrowing(walls[0].rim, bottom, walls[1].rim)
}

// Returns true if an end of the gap is the bottom of a dip that has a lead of its own.
fn Survey.is_in_dip_to_follow(self, index: Size) -> Bool {
  require index < @samples.size - 1

  @dip_to_follow(index) is not none or @dip_to_follow(index + 1) is not none
}
