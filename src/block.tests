import ./units { degree, mm }

fn block(x: Int, y: Int, heading: Int, half_length: Size, half_width: Size) -> Block {
  center = Point { x: x * mm, y: y * mm }
  Block(center, Direction.of(heading * degree), half_length * mm, half_width * mm)
}

test "blocks that touch aren't apart" {
  expect not are_apart(block(0, 0, 0, 10, 5), block(20, 0, 0, 10, 5))
  expect are_apart(block(0, 0, 0, 10, 5), block(21, 0, 0, 10, 5))
}

test "a block inside another, or across it, isn't apart from it" {
  expect not are_apart(block(0, 0, 0, 100, 100), block(5, 5, 30, 2, 1))
  expect not are_apart(block(0, 0, 0, 100, 1), block(0, 0, 90, 100, 1))
}

test "slanted blocks can lie side by side" {
  expect are_apart(block(0, 0, 45, 100, 5), block(-8, 8, 45, 100, 5))
  expect not are_apart(block(0, 0, 45, 100, 5), block(-7, 7, 45, 100, 5))
}

test "a thin block that has changed sides hasn't stayed apart from a pin" {
  (heading, pin) = (each(0, 30, 90), block(0, 0, each(0, 30, 45), 0, 0))
  expect are_apart(block(2, -2, heading, 100, 0), pin)
    and are_apart(block(-2, 2, heading, 100, 0), pin)
  expect not stays_apart(block(2, -2, heading, 100, 0), block(-2, 2, heading, 100, 0), pin)
  expect stays_apart(block(2, -2, heading, 100, 0), block(1, -1, heading, 100, 0), pin)
}

test "a block can slide along a wall or turn past a pin, by much more than the gap" {
  expect stays_apart(block(0, 0, 45, 100, 5), block(20, 20, 45, 100, 5), block(-8, 8, 45, 500, 5))
  expect stays_apart(block(0, 0, 40, 100, 5), block(0, 0, 50, 100, 5), block(-4, 4, 0, 0, 0))
}

// Returns how far the nearest of b's corners is outside the best of a's edges.
fn gap_outside(a: Block, b: Block) -> F64 {
  corners = a.corners()
  var best = -F64.infinity()
  for i, from in corners {
    to = corners[(i + 1) % 4]
    (dx, dy) = (F64(to.x - from.x), F64(to.y - from.y))
    var least = F64.infinity()
    for point in b.corners() {
      outside = F64(point.x - from.x) * dy - F64(point.y - from.y) * dx
      least = min(least, outside / (dx * dx + dy * dy).sqrt())
    }

    best = max(best, least)
  }

  best
}

data Sample { x: i8, y: i8, heading: i16, half_length: u8, half_width: u8 }

fn Sample.block(self) -> Block {
  block(Int(@x) * 3, Int(@y) * 3, @heading, Int(@half_length) + 5, Int(@half_width) / 4 + 5)
}

test "it agrees with a test of corners against edges" (first: Sample, second: Sample) {
  (a, b) = (first.block(), second.block())
  gap = max(gap_outside(a, b), gap_outside(b, a))

  // The corners are rounded, so they can't judge a gap of less than a tenth of a millimeter.
  if gap.abs() > 100.0 { expect are_apart(a, b) == (gap > 0.0) }
}
