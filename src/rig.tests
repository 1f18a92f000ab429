import random
import ./model { Scene, Spot, draw, draw_coupling }
import ./samples { origin }

const sample = Rig { width: 60 * mm, lengths: [100 * mm, 200 * mm, 150 * mm] }

test "a straight rig's parts are where its lengths put them" {
  expect sample.tail(origin) == Point { x: -365 * mm, y: 0 }
  expect sample.straight_from(sample.tail(origin), 0) == origin

  corners = sample.body(1, sample.axles(origin)[1], 0).corners()
  expect corners.map(corner => (corner.x / mm, corner.y / mm))
    == [(15, 30), (-215, 30), (-215, -30), (15, -30)]
}

test "on a steady circle, each trailer runs inside the one before it" {
  var pose = origin
  for _ in 0..5000 { sample.roll(edit pose, one / 4, mm) }

  // The tractor's radius is 400 mm, and each trailer is one side of a right triangle.
  center = Point { x: 0, y: 400 * mm }
  for unit, radius in [400_000, 346_410, 312_250] {
    expect (sample.axles(pose)[unit].at.distance_to(center) - radius).abs() < 100
  }
}

test "a bend straightens out going forward, and grows in reverse" {
  var ahead = Pose { ..origin, hitches: [5 * degree, 0, 0, 0, 0] }, back = copy ahead
  for _ in 0..200 {
    sample.roll(edit ahead, 0, mm)
    sample.roll(edit back, 0, -mm)
  }

  expect ahead.hitches[0] / degree == 1 and back.hitches[0] / degree == 13
}

type Steering = Int where -25 <= it <= 25
type Course = List<Steering> where it.size <= 8

// The model knows nothing of hitch angles. It drags each axle toward the one in front, as if on a
// rod.
test "it agrees with a chain of rods" (course: Course) {
  var pose = origin, heading = 0.0, points = [(0.0, 0.0), (-200.0, 0.0), (-350.0, 0.0)]
  for steering in course {
    for _ in 0..100 { sample.roll(edit pose, slope(steering * degree), mm) }
    for _ in 0..1000 {
      heading += 0.1 * F64(steering).to_radians().tan() / 100.0
      points[0] = (points[0].0 + 0.1 * heading.cos(), points[0].1 + 0.1 * heading.sin())
      for i, rod in [200.0, 150.0] {
        (dx, dy) = (points[i + 1].0 - points[i].0, points[i + 1].1 - points[i].1)
        stretch = (dx * dx + dy * dy).sqrt() / rod
        points[i + 1] = (points[i].0 + dx / stretch, points[i].1 + dy / stretch)
      }
    }
  }

  for unit, point in points {
    expected = Point { x: units.nearest(point.0 * 1000.0), y: units.nearest(point.1 * 1000.0) }
    expect sample.axles(pose)[unit].at.distance_to(expected) < mm
  }
}

test "couplings lengthen or shorten a straight rig" {
  rig = Rig { ..sample, couplings: [-20 * mm, 70 * mm, 0, 0, 0] }
  expect rig.axles(origin)[..3].map(axle => axle.at.x / mm) == [0, -180, -400]
  expect rig.straight_from(Point { x: -415 * mm, y: 0 }, 0) == origin
}

// The model only places the axles. Each has to move along its own heading at the step's middle.
test "with any couplings, no wheel slides sideways" (seed: u32) {
  var rng = random.new(seed), pose = origin
  lengths =
    List.filled_by(rng.between(2, 6), _ => draw(edit rng, 40, [40, 200, 2000][rng.below(3)]))
  nowhere = Spot { x: 0.0, y: 0.0, heading: 0.0 }
  var scene = Scene { size: (0.0, 0.0), width: 60.0, lengths, start: nowhere, bay: nowhere }
  var rig = Rig { width: 60 * mm, lengths: lengths.map(length => units.nearest(length) * mm) }
  for unit in 1..lengths.size {
    scene.couplings[unit] = draw_coupling(edit rng, lengths, unit)
    rig.couplings[unit - 1] = units.nearest(scene.coupling(unit) * 1000.0)
  }

  for _ in 0..200 {
    for i in 0..rig.trailer_count() { pose.hitches[i] = rng.between(-90 * degree, 90 * degree) }
    from = scene.axles(pose)
    rig.roll(edit pose, rng.between(-one, one), rng.between(-mm, mm))
    for unit, to in scene.axles(pose) {
      halfway = Spot { ..from[unit], heading: (from[unit].heading + to.heading) / 2.0 }
      expect halfway.offset_of(to).1.abs() < 0.003
    }
  }
}

test "the shortest rig's hitch swings more than 3 degrees in a millimeter, behind a long coupling" {
  rig = Rig { width: 20 * mm, lengths: [40 * mm, 40 * mm], couplings: [20 * mm, 0, 0, 0, 0] }
  bent = Pose { ..origin, hitches: [62 * degree, 0, 0, 0, 0] }
  swing = rig.rolled(bent, -one, -mm).hitches[0] - bent.hitches[0]
  expect 3 * degree < swing <= rig.max_swing()
}

test "the fastest motor's tick ends where five short ones would" (seed: u32) {
  var rng = random.new(seed), pose = origin
  length = [40, 200, 2000][rng.below(3)] * mm
  var rig = Rig { width: 20 * mm, lengths: List.filled(max_units, length) }
  for i in 0..max_trailers {
    rig.couplings[i] = rng.between(-length / 4, length / 2)
    pose.hitches[i] = rng.between(-90 * degree, 90 * degree)
  }

  (steering_slope, sign) = (rng.between(-one, one), each(-1, 1))
  at_once = rig.rolled(pose, steering_slope, sign * 5 * mm)
  for _ in 0..5 { rig.roll(edit pose, steering_slope, sign * mm) }
  for unit, axle in rig.axles(at_once) {
    expect axle.at.distance_to(rig.axles(pose)[unit].at) < mm / 5
  }
}
