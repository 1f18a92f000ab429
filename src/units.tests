// So a Direction is out by less than one part, as `rounding_over` assumes.
test "sines and cosines are within 0.7 parts in 65,536" (angle: i32) {
  radians = (F64(angle) / F64(degree)).to_radians()
  expect (F64(sin(angle)) - radians.sin() * F64(one)).abs() < 0.7
  expect (F64(cos(angle)) - radians.cos() * F64(one)).abs() < 0.7
}

test "right angles are exact" {
  expect Direction.of(0) == Direction { x: one, y: 0 }
  expect Direction.of(-90 * degree) == Direction { x: 0, y: -one }
  expect Direction.of(540 * degree) == Direction { x: -one, y: 0 }
}

test "an angle is wrapped to the shortest way round" {
  expect shortest(350 * degree) == -10 * degree
  expect shortest(-190 * degree) == 170 * degree
  expect shortest(180 * degree) == -180 * degree
}

test divide_rounded {
  14, 10  => 1
  16, 10  => 2
  -14, 10 => -1
  -16, 10 => -2
}

test "a point that's moved is that far beyond where it was" (heading: i32, distance: i16) {
  start = Point { x: 5 * mm, y: -7 * mm }
  toward = Direction.of(heading)
  moved = start.moved(toward, distance)
  expect (moved.beyond(start, toward) - distance).abs() <= 3
  expect moved.beyond(start, toward.left()).abs() <= 1
  expect (moved.distance_to(start) - Int(distance).abs()).abs() <= 3
}
