// The proofs that what block.stet says of two blocks holds of every point on them.
part of block

// A spot on a block, as its distances ahead of the center and to the left of it. They're counted in
// `parts` of a micrometer, which can be as fine as you like, so no overlap is too small to have
// one.
pub data Spot { ahead: Int, left: Int }

spec fn is_on(block: Block, spot: Spot, parts: Int) -> Bool {
  -block.half_length * parts <= spot.ahead <= block.half_length * parts
    and -block.half_width * parts <= spot.left <= block.half_width * parts
}

spec fn x_of(block: Block, spot: Spot, parts: Int) -> Int {
  block.center.x * one * parts + spot.ahead * block.axis.x - spot.left * block.axis.y
}

spec fn y_of(block: Block, spot: Spot, parts: Int) -> Int {
  block.center.y * one * parts + spot.ahead * block.axis.y + spot.left * block.axis.x
}

spec fn along(x: Int, y: Int, line: Direction) -> Int { x * line.x + y * line.y }

// A spot on each of two blocks.
spec data Sighting { a: Block, b: Block, on_a: Spot, on_b: Spot, parts: Int }

spec fn is_real(seen: Sighting) -> Bool {
  seen.parts > 0 and is_on(seen.a, seen.on_a, seen.parts) and is_on(seen.b, seen.on_b, seen.parts)
}

// How far the first spot is beyond the second.
spec fn lead(seen: Sighting, line: Direction) -> Int {
  along(x_of(seen.a, seen.on_a, seen.parts), y_of(seen.a, seen.on_a, seen.parts), line)
    - along(x_of(seen.b, seen.on_b, seen.parts), y_of(seen.b, seen.on_b, seen.parts), line)
}

spec fn is_same_side(
  before: Sighting,
  line: Direction,
  after: Sighting,
  new_line: Direction,
) -> Bool {
  opaque
  (lead(before, line) > 0 and lead(after, new_line) > 0)
    or (lead(before, line) < 0 and lead(after, new_line) < 0)
}

// Blocks that are called apart have no point in common.
pub proof fn apart_blocks_share_no_point(a: Block, b: Block, on_a: Spot, on_b: Spot, parts: Int) {
  require parts > 0, is_on(a, on_a, parts), is_on(b, on_b, parts)
  claim if are_apart(a, b) {
    x_of(a, on_a, parts) != x_of(b, on_b, parts) or y_of(a, on_a, parts) != y_of(b, on_b, parts)
  }

  // There's one step for each line along which `are_apart` looks for a gap.
  spec seen = Sighting { a, b, on_a, on_b, parts }
  gap_parts_every_spot(seen, Direction { x: 1, y: 0 })
  gap_parts_every_spot(seen, Direction { x: 0, y: 1 })
  gap_parts_every_spot(seen, a.axis)
  gap_parts_every_spot(seen, a.axis.left())
  gap_parts_every_spot(seen, b.axis)
  gap_parts_every_spot(seen, b.axis.left())
}

// A block that's said to stay apart from an obstacle hasn't gone through it. Take any spot on the
// block and any on the obstacle. Along some line that's fixed to the table or to the block, the one
// is on the same side of the other before and after.
pub proof fn no_spot_changes_sides(
  from: Block,
  to: Block,
  obstacle: Block,
  on_block: Spot,
  on_obstacle: Spot,
  parts: Int,
) {
  require parts > 0, is_on(from, on_block, parts), is_on(to, on_block, parts)
  require is_on(obstacle, on_obstacle, parts)

  spec before = Sighting { a: from, b: obstacle, on_a: on_block, on_b: on_obstacle, parts }
  spec after = Sighting { ..before, a: to }
  spec (x, y) = (Direction { x: 1, y: 0 }, Direction { x: 0, y: 1 })
  claim if stays_apart(from, to, obstacle) {
    is_same_side(before, x, after, x)
      or is_same_side(before, y, after, y)
      or is_same_side(before, obstacle.axis, after, obstacle.axis)
      or is_same_side(before, obstacle.axis.left(), after, obstacle.axis.left())
      or is_same_side(before, from.axis, after, to.axis)
      or is_same_side(before, from.axis.left(), after, to.axis.left())
  }

  // There's one step for each line along which `stays_apart` looks for a gap.
  kept_gap_keeps_side(before, x, after, x)
  kept_gap_keeps_side(before, y, after, y)
  kept_gap_keeps_side(before, obstacle.axis, after, obstacle.axis)
  kept_gap_keeps_side(before, obstacle.axis.left(), after, obstacle.axis.left())
  kept_gap_keeps_side(before, from.axis, after, to.axis)
  kept_gap_keeps_side(before, from.axis.left(), after, to.axis.left())
}

// Every point of a block that's called within a rectangle is strictly inside it.
pub proof fn no_point_sticks_out(block: Block, corner: Point, spot: Spot, parts: Int) {
  require parts > 0, is_on(block, spot, parts)
  claim if block.is_within(corner) {
    0 < x_of(block, spot, parts) < corner.x * one * parts
      and 0 < y_of(block, spot, parts) < corner.y * one * parts
  }

  stays_in_reach(block, spot, parts, Direction { x: 1, y: 0 })
  stays_in_reach(block, spot, parts, Direction { x: 0, y: 1 })
}

proof fn kept_gap_keeps_side(
  before: Sighting,
  line: Direction,
  after: Sighting,
  new_line: Direction,
) {
  require is_real(before), is_real(after), before.b == after.b
  claim if keeps_gap(before.a, line, after.a, new_line, before.b) {
    is_same_side(before, line, after, new_line)
  }

  gap_parts_every_spot(before, line)
  gap_parts_every_spot(after, new_line)
}

// Where there's a gap along a line, every spot of one block is beyond every spot of the other.
proof fn gap_parts_every_spot(seen: Sighting, line: Direction) {
  require is_real(seen)
  claim if has_gap_along(seen.a, seen.b, line) {
    if offset_along(seen.a, seen.b, line) > 0 { lead(seen, line) > 0 } else { lead(seen, line) < 0 }
  }

  stays_in_reach(seen.a, seen.on_a, seen.parts, line)
  stays_in_reach(seen.b, seen.on_b, seen.parts, line)
  spec reach = reach_of(seen.a, line) + reach_of(seen.b, line)
  prove if has_gap_along(seen.a, seen.b, line) {
    offset_along(seen.a, seen.b, line).abs() * one * seen.parts > reach * seen.parts
  }
}

spec fn reach_of(block: Block, line: Direction) -> Int {
  block.half_length * along(block.axis.x, block.axis.y, line).abs()
    + block.half_width * along(-block.axis.y, block.axis.x, line).abs()
}

proof fn stays_in_reach(block: Block, spot: Spot, parts: Int, line: Direction) {
  require parts > 0, is_on(block, spot, parts)
  claim (
    along(x_of(block, spot, parts), y_of(block, spot, parts), line)
      - along(block.center.x, block.center.y, line) * one * parts
  ).abs() <= reach_of(block, line) * parts

  product_is_bounded(spot.ahead, block.half_length * parts, along(block.axis.x, block.axis.y, line))
  product_is_bounded(spot.left, block.half_width * parts, along(-block.axis.y, block.axis.x, line))
}

proof fn product_is_bounded(value: Int, bound: Int, factor: Int) {
  require -bound <= value <= bound
  claim -bound * factor.abs() <= value * factor <= bound * factor.abs()
}
