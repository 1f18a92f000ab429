const sample = Rig { width: 60 * mm, lengths: [100 * mm, 200 * mm, 150 * mm] }
const origin = Pose { at: Point { x: 0, y: 0 }, heading: 0 }

test "a straight rig's parts are where its lengths put them" {
  expect sample.tail(origin) == Point { x: -365 * mm, y: 0 }
  expect sample.straight_from(sample.tail(origin), 0) == origin
  expect sample.wheels(origin).map(wheel => (wheel.x / mm, wheel.y / mm))
    == [(100, 25), (100, -25), (0, 25), (0, -25), (-200, 25), (-200, -25), (-350, 25), (-350, -25)]

  corners = sample.body(1, sample.axles(origin)[1], 0).corners()
  expect corners.map(corner => (corner.x / mm, corner.y / mm))
    == [(15, 30), (-215, 30), (-215, -30), (15, -30)]
}

test "on a steady circle, each trailer runs inside the one before it" {
  var pose = origin
  for _ in 0..5000 { sample.roll(edit pose, one / 4, mm) }

  // The tractor's radius is 400 mm, and each trailer is one side of a right triangle.
  center = Point { x: 0, y: 400 * mm }
  for unit, radius in [400_000, 346_410, 312_250] {
    expect (sample.axles(pose)[unit].at.distance_to(center) - radius).abs() < 100
  }
}

test "a bend straightens out going forward, and grows in reverse" {
  var ahead = Pose { ..origin, hitches: [5 * degree, 0, 0, 0, 0] }, back = copy ahead
  for _ in 0..200 {
    sample.roll(edit ahead, 0, mm)
    sample.roll(edit back, 0, -mm)
  }

  expect ahead.hitches[0] / degree == 1 and back.hitches[0] / degree == 13
}

type Steering = Int where -25 <= it <= 25
type Course = List<Steering> where it.size <= 8

// The model knows nothing of hitch angles. It drags each axle toward the one in front, as if on a
// rod.
test "it agrees with a chain of rods" (course: Course) {
  var pose = origin, heading = 0.0, points = [(0.0, 0.0), (-200.0, 0.0), (-350.0, 0.0)]
  for steering in course {
    for _ in 0..100 { sample.roll(edit pose, slope(steering * degree), mm) }
    for _ in 0..1000 {
      heading += 0.1 * F64(steering).to_radians().tan() / 100.0
      points[0] = (points[0].0 + 0.1 * heading.cos(), points[0].1 + 0.1 * heading.sin())
      for i, rod in [200.0, 150.0] {
        (dx, dy) = (points[i + 1].0 - points[i].0, points[i + 1].1 - points[i].1)
        stretch = (dx * dx + dy * dy).sqrt() / rod
        points[i + 1] = (points[i].0 + dx / stretch, points[i].1 + dy / stretch)
      }
    }
  }

  for unit, point in points {
    expected = Point { x: units.nearest(point.0 * 1000.0), y: units.nearest(point.1 * 1000.0) }
    expect sample.axles(pose)[unit].at.distance_to(expected) < mm
  }
}
