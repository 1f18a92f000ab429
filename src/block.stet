// Rectangles at any angle. Obstacles and the rig's bodies are all blocks.
import ./units { Direction, Point, one }

// `reach` is how far the block extends from its center along x and y, times `one`. It's stored
// because it settles most tests without a multiplication.
pub type Block {
  pub readonly center: Point,
  pub readonly axis: Direction,
  pub readonly half_length: Size,
  pub readonly half_width: Size,
  reach: Point,
}
  claim @reach.x == @half_length * @axis.x.abs() + @half_width * @axis.y.abs()
  claim @reach.y == @half_length * @axis.y.abs() + @half_width * @axis.x.abs()

pub fn Block.new(center: Point, axis: Direction, half_length: Size, half_width: Size) -> Block {
  reach = Point {
    x: half_length * axis.x.abs() + half_width * axis.y.abs(),
    y: half_length * axis.y.abs() + half_width * axis.x.abs(),
  }

  Block { center, axis, half_length, half_width, reach }
}

pub fn Block.corners(self) -> [Point; 4] {
  front = @center.moved(@axis, @half_length)
  back = @center.moved(@axis, -@half_length)
  left = @axis.left()
  [
    front.moved(left, @half_width),
    back.moved(left, @half_width),
    back.moved(left, -@half_width),
    front.moved(left, -@half_width),
  ]
}

// Returns true if the block is inside the rectangle from (0, 0) to `corner`, and off its edges.
pub inline fn Block.is_within(self, corner: Point) -> Bool {
  @reach.x < @center.x * one < corner.x * one - @reach.x
    and @reach.y < @center.y * one < corner.y * one - @reach.y
}

// Returns true if there's a gap between the blocks. Blocks that only touch aren't apart.
pub inline fn are_apart(a: Block, b: Block) -> Bool {
  has_gap_in_x(a, b) or has_gap_in_y(a, b) or has_gap_beside_an_edge(a, b)
}

inline fn has_gap_in_x(a: Block, b: Block) -> Bool {
  (a.center.x - b.center.x).abs() * one > a.reach.x + b.reach.x
}

inline fn has_gap_in_y(a: Block, b: Block) -> Bool {
  (a.center.y - b.center.y).abs() * one > a.reach.y + b.reach.y
}

// If two rectangles are apart, the gap runs along an edge of one of them.
fn has_gap_beside_an_edge(a: Block, b: Block) -> Bool {
  has_gap_along(a, b, a.axis)
    or has_gap_along(a, b, a.axis.left())
    or has_gap_along(a, b, b.axis)
    or has_gap_along(a, b, b.axis.left())
}

inline fn has_gap_along(a: Block, b: Block, line: Direction) -> Bool {
  offset_along(a, b, line).abs() * one > a.reach_along(line) + b.reach_along(line)
}

inline fn offset_along(a: Block, b: Block, line: Direction) -> Int {
  (a.center.x - b.center.x) * line.x + (a.center.y - b.center.y) * line.y
}

// Returns true if a block gets from one place to another nearby without passing through the
// obstacle. It's not enough to be apart at both, since a thin block could have changed sides. The
// gap has to be the same one: beside the same edge, of either block.
pub inline fn stays_apart(from: Block, to: Block, obstacle: Block) -> Bool {
  keeps_gap_in_x(from, to, obstacle)
    or keeps_gap_in_y(from, to, obstacle)
    or keeps_gap_beside_an_edge(from, to, obstacle)
}

inline fn keeps_gap_in_x(from: Block, to: Block, obstacle: Block) -> Bool {
  has_gap_in_x(from, obstacle)
    and has_gap_in_x(to, obstacle)
    and (from.center.x > obstacle.center.x) == (to.center.x > obstacle.center.x)
}

inline fn keeps_gap_in_y(from: Block, to: Block, obstacle: Block) -> Bool {
  has_gap_in_y(from, obstacle)
    and has_gap_in_y(to, obstacle)
    and (from.center.y > obstacle.center.y) == (to.center.y > obstacle.center.y)
}

fn keeps_gap_beside_an_edge(from: Block, to: Block, obstacle: Block) -> Bool {
  keeps_gap(from, from.axis, to, to.axis, obstacle)
    or keeps_gap(from, from.axis.left(), to, to.axis.left(), obstacle)
    or keeps_gap(from, obstacle.axis, to, obstacle.axis, obstacle)
    or keeps_gap(from, obstacle.axis.left(), to, obstacle.axis.left(), obstacle)
}

inline fn keeps_gap(
  from: Block,
  from_line: Direction,
  to: Block,
  to_line: Direction,
  obstacle: Block,
) -> Bool {
  has_gap_along(from, obstacle, from_line)
    and has_gap_along(to, obstacle, to_line)
    and (offset_along(from, obstacle, from_line) > 0) == (offset_along(to, obstacle, to_line) > 0)
}

inline fn Block.reach_along(self, line: Direction) -> Int {
  @half_length * (@axis.x * line.x + @axis.y * line.y).abs()
    + @half_width * (@axis.x * line.y - @axis.y * line.x).abs()
}

// A spot on a block, as its distances ahead of the center and to the left of it. They're counted in
// `parts` of a micrometer, which can be as fine as you like, so no overlap is too small to have
// one.
pub data Spot { ahead: Int, left: Int }

spec fn is_on(block: Block, spot: Spot, parts: Int) -> Bool {
  -block.half_length * parts <= spot.ahead <= block.half_length * parts
    and -block.half_width * parts <= spot.left <= block.half_width * parts
}

spec fn x_of(block: Block, spot: Spot, parts: Int) -> Int {
  block.center.x * one * parts + spot.ahead * block.axis.x - spot.left * block.axis.y
}

spec fn y_of(block: Block, spot: Spot, parts: Int) -> Int {
  block.center.y * one * parts + spot.ahead * block.axis.y + spot.left * block.axis.x
}

// Blocks that are called apart have no point in common.
pub proof fn apart_blocks_share_no_point(a: Block, b: Block, on_a: Spot, on_b: Spot, parts: Int) {
  require parts > 0, is_on(a, on_a, parts), is_on(b, on_b, parts)
  claim if are_apart(a, b) {
    x_of(a, on_a, parts) != x_of(b, on_b, parts) or y_of(a, on_a, parts) != y_of(b, on_b, parts)
  }

  if x_of(a, on_a, parts) == x_of(b, on_b, parts) and y_of(a, on_a, parts) == y_of(b, on_b, parts) {
    shadows_overlap(a, b, on_a, on_b, parts, Direction { x: 1, y: 0 })
    shadows_overlap(a, b, on_a, on_b, parts, Direction { x: 0, y: 1 })
    shadows_overlap(a, b, on_a, on_b, parts, a.axis)
    shadows_overlap(a, b, on_a, on_b, parts, a.axis.left())
    shadows_overlap(a, b, on_a, on_b, parts, b.axis)
    shadows_overlap(a, b, on_a, on_b, parts, b.axis.left())
  }
}

// A block that's said to stay apart from an obstacle hasn't gone through it. Take any spot on the
// block and any on the obstacle. Along some line that's fixed to the table or to the block, the one
// is on the same side of the other before and after.
pub proof fn no_spot_changes_sides(
  from: Block,
  to: Block,
  obstacle: Block,
  on_block: Spot,
  on_obstacle: Spot,
  parts: Int,
) {
  require parts > 0, is_on(from, on_block, parts), is_on(to, on_block, parts)
  require is_on(obstacle, on_obstacle, parts)

  spec before = Sighting { a: from, b: obstacle, on_a: on_block, on_b: on_obstacle, parts }
  spec after = Sighting { ..before, a: to }
  spec (x, y) = (Direction { x: 1, y: 0 }, Direction { x: 0, y: 1 })
  claim if stays_apart(from, to, obstacle) {
    is_same_side(before, x, after, x)
      or is_same_side(before, y, after, y)
      or is_same_side(before, obstacle.axis, after, obstacle.axis)
      or is_same_side(before, obstacle.axis.left(), after, obstacle.axis.left())
      or is_same_side(before, from.axis, after, to.axis)
      or is_same_side(before, from.axis.left(), after, to.axis.left())
  }

  // There's one step for each line along which `stays_apart` looks for a gap.
  kept_gap_keeps_side(before, x, after, x)
  kept_gap_keeps_side(before, y, after, y)
  kept_gap_keeps_side(before, obstacle.axis, after, obstacle.axis)
  kept_gap_keeps_side(before, obstacle.axis.left(), after, obstacle.axis.left())
  kept_gap_keeps_side(before, from.axis, after, to.axis)
  kept_gap_keeps_side(before, from.axis.left(), after, to.axis.left())
}

// A spot on each of two blocks.
data Sighting { a: Block, b: Block, on_a: Spot, on_b: Spot, parts: Int }

spec fn is_real(seen: Sighting) -> Bool {
  seen.parts > 0 and is_on(seen.a, seen.on_a, seen.parts) and is_on(seen.b, seen.on_b, seen.parts)
}

// How far the first spot is beyond the second.
spec fn lead(seen: Sighting, line: Direction) -> Int {
  along(x_of(seen.a, seen.on_a, seen.parts), y_of(seen.a, seen.on_a, seen.parts), line)
    - along(x_of(seen.b, seen.on_b, seen.parts), y_of(seen.b, seen.on_b, seen.parts), line)
}

spec fn is_same_side(
  before: Sighting,
  line: Direction,
  after: Sighting,
  new_line: Direction,
) -> Bool {
  opaque
  (lead(before, line) > 0 and lead(after, new_line) > 0)
    or (lead(before, line) < 0 and lead(after, new_line) < 0)
}

proof fn kept_gap_keeps_side(
  before: Sighting,
  line: Direction,
  after: Sighting,
  new_line: Direction,
) {
  require is_real(before), is_real(after), before.b == after.b
  claim if keeps_gap(before.a, line, after.a, new_line, before.b) {
    is_same_side(before, line, after, new_line)
  }

  gap_parts_every_spot(before, line)
  gap_parts_every_spot(after, new_line)
}

proof fn gap_parts_every_spot(seen: Sighting, line: Direction) {
  require is_real(seen)
  claim if has_gap_along(seen.a, seen.b, line) {
    if offset_along(seen.a, seen.b, line) > 0 { lead(seen, line) > 0 } else { lead(seen, line) < 0 }
  }

  stays_in_reach(seen.a, seen.on_a, seen.parts, line)
  stays_in_reach(seen.b, seen.on_b, seen.parts, line)
  spec reach = reach_of(seen.a, line) + reach_of(seen.b, line)
  prove if has_gap_along(seen.a, seen.b, line) {
    offset_along(seen.a, seen.b, line).abs() * one * seen.parts > reach * seen.parts
  }
}

// Every point of a block that's called within a rectangle is strictly inside it.
pub proof fn no_point_sticks_out(block: Block, corner: Point, spot: Spot, parts: Int) {
  require parts > 0, is_on(block, spot, parts)
  claim if block.is_within(corner) {
    0 < x_of(block, spot, parts) < corner.x * one * parts
      and 0 < y_of(block, spot, parts) < corner.y * one * parts
  }

  stays_in_reach(block, spot, parts, Direction { x: 1, y: 0 })
  stays_in_reach(block, spot, parts, Direction { x: 0, y: 1 })
}

spec fn along(x: Int, y: Int, line: Direction) -> Int { x * line.x + y * line.y }

spec fn reach_of(block: Block, line: Direction) -> Int {
  block.half_length * along(block.axis.x, block.axis.y, line).abs()
    + block.half_width * along(-block.axis.y, block.axis.x, line).abs()
}

// If the blocks share a point, their shadows on any line overlap.
proof fn shadows_overlap(a: Block, b: Block, on_a: Spot, on_b: Spot, parts: Int, line: Direction) {
  require parts > 0, is_on(a, on_a, parts), is_on(b, on_b, parts)
  require x_of(a, on_a, parts) == x_of(b, on_b, parts), y_of(a, on_a, parts) == y_of(b, on_b, parts)
  claim along(a.center.x - b.center.x, a.center.y - b.center.y, line).abs() * one
    <= reach_of(a, line) + reach_of(b, line)

  stays_in_reach(a, on_a, parts, line)
  stays_in_reach(b, on_b, parts, line)
  spec between = along(a.center.x - b.center.x, a.center.y - b.center.y, line)
  prove between * one * parts <= (reach_of(a, line) + reach_of(b, line)) * parts
}

proof fn stays_in_reach(block: Block, spot: Spot, parts: Int, line: Direction) {
  require parts > 0, is_on(block, spot, parts)
  claim (
    along(x_of(block, spot, parts), y_of(block, spot, parts), line)
      - along(block.center.x, block.center.y, line) * one * parts
  ).abs() <= reach_of(block, line) * parts

  product_is_bounded(spot.ahead, block.half_length * parts, along(block.axis.x, block.axis.y, line))
  product_is_bounded(spot.left, block.half_width * parts, along(-block.axis.y, block.axis.x, line))
}

proof fn product_is_bounded(value: Int, bound: Int, factor: Int) {
  require -bound <= value <= bound
  claim -bound * factor.abs() <= value * factor <= bound * factor.abs()
}
