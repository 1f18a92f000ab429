// Rectangles at any angle. Obstacles and the rig's bodies are all blocks.
part proofs/block

import ./units { Direction, Point, one }

// `reach` is how far the block extends from its center along x and y, times `one`. It's stored
// because it settles most tests without a multiplication.
pub type Block {
  pub readonly center: Point,
  pub readonly axis: Direction,
  pub readonly half_length: Size,
  pub readonly half_width: Size,
  reach: Point,
}
  claim @reach.x == @half_length * @axis.x.abs() + @half_width * @axis.y.abs()
  claim @reach.y == @half_length * @axis.y.abs() + @half_width * @axis.x.abs()

pub fn Block.new(center: Point, axis: Direction, half_length: Size, half_width: Size) -> Block {
  reach = Point {
    x: half_length * axis.x.abs() + half_width * axis.y.abs(),
    y: half_length * axis.y.abs() + half_width * axis.x.abs(),
  }

  Block { center, axis, half_length, half_width, reach }
}

pub fn Block.corners(self) -> [Point; 4] {
  front = @center.moved(@axis, @half_length)
  back = @center.moved(@axis, -@half_length)
  left = @axis.left()
  [
    front.moved(left, @half_width),
    back.moved(left, @half_width),
    back.moved(left, -@half_width),
    front.moved(left, -@half_width),
  ]
}

// Returns true if the block is inside the rectangle from (0, 0) to `corner`, and off its edges.
pub inline fn Block.is_within(self, corner: Point) -> Bool {
  @reach.x < @center.x * one < corner.x * one - @reach.x
    and @reach.y < @center.y * one < corner.y * one - @reach.y
}

// Returns true if there's a gap between the blocks. Blocks that only touch aren't apart.
pub inline fn are_apart(a: Block, b: Block) -> Bool {
  has_gap_in_x(a, b) or has_gap_in_y(a, b) or has_gap_beside_an_edge(a, b)
}

inline fn has_gap_in_x(a: Block, b: Block) -> Bool {
  (a.center.x - b.center.x).abs() * one > a.reach.x + b.reach.x
}

inline fn has_gap_in_y(a: Block, b: Block) -> Bool {
  (a.center.y - b.center.y).abs() * one > a.reach.y + b.reach.y
}

// If two rectangles are apart, the gap runs along an edge of one of them.
fn has_gap_beside_an_edge(a: Block, b: Block) -> Bool {
  has_gap_along(a, b, a.axis)
    or has_gap_along(a, b, a.axis.left())
    or has_gap_along(a, b, b.axis)
    or has_gap_along(a, b, b.axis.left())
}

inline fn has_gap_along(a: Block, b: Block, line: Direction) -> Bool {
  offset_along(a, b, line).abs() * one > a.reach_along(line) + b.reach_along(line)
}

inline fn offset_along(a: Block, b: Block, line: Direction) -> Int {
  (a.center.x - b.center.x) * line.x + (a.center.y - b.center.y) * line.y
}

// Returns true if a block gets from one place to another nearby without passing through the
// obstacle. It's not enough to be apart at both, since a thin block could have changed sides. The
// gap has to be the same one: beside the same edge, of either block.
pub inline fn stays_apart(from: Block, to: Block, obstacle: Block) -> Bool {
  keeps_gap_in_x(from, to, obstacle)
    or keeps_gap_in_y(from, to, obstacle)
    or keeps_gap_beside_an_edge(from, to, obstacle)
}

inline fn keeps_gap_in_x(from: Block, to: Block, obstacle: Block) -> Bool {
  has_gap_in_x(from, obstacle)
    and has_gap_in_x(to, obstacle)
    and (from.center.x > obstacle.center.x) == (to.center.x > obstacle.center.x)
}

inline fn keeps_gap_in_y(from: Block, to: Block, obstacle: Block) -> Bool {
  has_gap_in_y(from, obstacle)
    and has_gap_in_y(to, obstacle)
    and (from.center.y > obstacle.center.y) == (to.center.y > obstacle.center.y)
}

fn keeps_gap_beside_an_edge(from: Block, to: Block, obstacle: Block) -> Bool {
  keeps_gap(from, from.axis, to, to.axis, obstacle)
    or keeps_gap(from, from.axis.left(), to, to.axis.left(), obstacle)
    or keeps_gap(from, obstacle.axis, to, obstacle.axis, obstacle)
    or keeps_gap(from, obstacle.axis.left(), to, obstacle.axis.left(), obstacle)
}

inline fn keeps_gap(
  from: Block,
  from_line: Direction,
  to: Block,
  to_line: Direction,
  obstacle: Block,
) -> Bool {
  has_gap_along(from, obstacle, from_line)
    and has_gap_along(to, obstacle, to_line)
    and (offset_along(from, obstacle, from_line) > 0) == (offset_along(to, obstacle, to_line) > 0)
}

inline fn Block.reach_along(self, line: Direction) -> Int {
  @half_length * (@axis.x * line.x + @axis.y * line.y).abs()
    + @half_width * (@axis.x * line.y - @axis.y * line.x).abs()
}
