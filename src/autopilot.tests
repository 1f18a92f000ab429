import random
import ./hardware { Flaws, Truck }
import ./rig { Pose }
import ./route { Gear }
import ./samples { leg_from, origin, rig_with }

fn drive(rig: Rig, parts: Parts, flaws: Flaws, start: Pose, route: [Leg]) -> (Status, Truck) {
  var truck = Truck { pose: start }, autopilot = Autopilot(rig, parts, route, truck.read(parts))
  for _ in 0..40_000 {
    truck.tick(rig, parts, flaws, autopilot.command(truck.read(parts)))
    if autopilot.status != :driving { break }
  }

  (autopilot.status, truck)
}

fn s_bend(rig: Rig) -> Leg {
  leg_from(rig, origin, :forward, [(0, 300), (13, 500), (-13, 300), (0, 300)])
}

test "it drives out through two bends, and backs in again" {
  rig = rig_with(each(1..=4))
  flaws = Flaws { trim: each(-2, 1) * degree }
  (status, truck) = drive(rig, Parts {}, flaws, origin, [s_bend(rig), s_bend(rig).retraced()])
  expect status == :arrived and truck.motor == 0
  expect rig.tail(truck.pose).distance_to(rig.tail(origin)) < 10 * mm
}

test "it does the same with couplings behind the axles, or ahead of them" {
  var rig = rig_with(each(1..=3))
  offsets = each([50, 80], [-25, -40], [50, -40], [-25, 80])
  for i in 0..rig.trailer_count() { rig.couplings[i] = offsets[min(i, 1)] * mm }
  (status, truck) = drive(rig, Parts {}, Flaws {}, origin, [s_bend(rig), s_bend(rig).retraced()])
  expect status == :arrived and rig.tail(truck.pose).distance_to(rig.tail(origin)) < 10 * mm
}

test "at any speed and slip, it stops within half a millimeter of the end of its route" (
  seed: u32,
) {
  var rng = random.new(seed)
  rig = rig_with(1)
  parts = Parts { top_speed: rng.between(20, 500) * mm_per_second }
  flaws = Flaws { trim: rng.between(-2, 2) * degree, slip: rng.between(0, 20) }
  start = Pose { at: Point { x: rng.below(mm), y: 0 }, heading: 0 }
  line = leg_from(rig, start, :backward, [(0, rng.between(10, 400))])
  (status, truck) = drive(rig, parts, flaws, start, [line])
  end = line.waypoints[line.waypoints.size - 1].pose
  expect status == :arrived and (rig.tail(truck.pose).x - rig.tail(end).x).abs() < mm / 2
}

test "it waits for a very slow servo" {
  rig = rig_with(2)
  parts = Parts { servo_speed: 5 * degree }
  (status, truck) = drive(rig, parts, Flaws {}, origin, [s_bend(rig), s_bend(rig).retraced()])
  expect status == :arrived and rig.tail(truck.pose).distance_to(rig.tail(origin)) < 10 * mm
}

test "it backs onto a line that starts 30 mm to one side" {
  rig = rig_with(2)
  beside = Pose { at: Point { x: 0, y: 30 * mm }, heading: 0 }
  line = leg_from(rig, origin, :backward, [(0, 1500)])
  (status, truck) = drive(rig, Parts {}, Flaws {}, beside, [line])
  expect status == :arrived and rig.tail(truck.pose).y.abs() < 10 * mm
}

test "it won't follow a route into a jackknife" {
  rig = rig_with(1)
  parts = Parts {
    top_speed: each(20, 100, 500) * mm_per_second,
    hitch_limit: each(20, 45, 60) * degree,
    sensor_step: each(1, 10) * degree,
  }

  folding = leg_from(rig, origin, :backward, [(each(-20, 20), 240)])
  (status, truck) = drive(rig, parts, Flaws {}, origin, [folding])
  expect status == :stopped_by_hitch and truck.motor == 0
  expect truck.read(parts).hitches[0].abs() < parts.hitch_limit
  expect truck.pose.hitches[0].abs() > parts.hitch_limit - 20 * degree
}

test "it backs four trailers down a long straight" {
  rig = rig_with(4)
  line = leg_from(rig, origin, :forward, [(0, 1400)])
  (status, truck) = drive(rig, Parts {}, Flaws {}, origin, [line, line.retraced()])
  expect status == :arrived and rig.tail(truck.pose).distance_to(rig.tail(origin)) < 10 * mm
}

// Returns the first command, and the status after it, with one hitch reading the given angle.
fn first_command(
  rig: Rig,
  parts: Parts,
  gear: Gear,
  hitch: Int,
  reading: Int,
) -> (Command, Status) {
  var pose = origin
  pose.hitches[hitch] = reading
  readings = Readings { at: pose.at, heading: 0, hitches: pose.hitches, motor: 0 }
  route = [leg_from(rig, pose, gear, [(0, 100)])]
  var autopilot = Autopilot(rig, parts, route, readings)
  (autopilot.command(readings), autopilot.status)
}

test "it stops reversing once any hitch reads within a step and 3 degrees of the limit" {
  // It's a quarter of a degree more if any coupling is off its axle.
  (coupling, swing) = each((0, 3 * degree), (mm, 13 * degree / 4), (-mm, 13 * degree / 4))
  rig = Rig { ..rig_with(5), couplings: [0, 0, coupling, 0, 0] }
  (limit, step) = each((60, 2), (20, 10))
  top_speed = each(20, 100, 500) * mm_per_second
  parts = Parts { top_speed, hitch_limit: limit * degree, sensor_step: step * degree }
  (hitch, side, line) = (each(0..5), each(-1, 1), (limit - step) * degree - swing)

  (short_of_it, status) = first_command(rig, parts, :backward, hitch, side * (line - 1))
  expect short_of_it.speed < 0 and status == :driving
  expect first_command(rig, parts, :backward, hitch, side * line)
    is (Command { speed: 0, .. }, :stopped_by_hitch)

  // It may still pull forward, which is how a bent rig gets straight.
  expect first_command(rig, parts, :forward, hitch, side * line).0.speed > 0
}

// At 500 mm a second, the shortest rig's hitch can swing 10 degrees in a tick.
test "a fast, short rig's hitch never jumps to its limit" {
  rig = Rig {
    width: 20 * mm,
    lengths: [40 * mm, 40 * mm],
    couplings: [each(0, 20 * mm), 0, 0, 0, 0],
  }

  parts = Parts {
    top_speed: 500 * mm_per_second,
    lock: 45 * degree,
    servo_speed: 1000 * degree,
    hitch_limit: each(20..=90) * degree,
    sensor_step: degree / 10,
  }

  folding = leg_from(rig, origin, :backward, [(0, 300), (each(-40, 40), 50), (0, 300)])
  (status, truck) = drive(rig, parts, Flaws {}, origin, [folding])
  expect truck.pose.hitches[0].abs() < parts.hitch_limit

  // Near a right angle the trailer's axle turns back, so the rest of the route counts as passed.
  if parts.hitch_limit <= 80 * degree { expect status == :stopped_by_hitch }
}

test "near a hitch's limit, only a rig that could swing that far in a tick is slowed" {
  (length, percent) = each((40, 20), (100, 50), (200, 100), (2000, 100))
  rig = Rig { width: 20 * mm, lengths: [2000 * mm, length * mm] }
  parts = Parts { top_speed: 500 * mm_per_second, servo_speed: 1000 * degree }
  pose = Pose { ..origin, hitches: [55 * degree - 1, 0, 0, 0, 0] }
  readings = Readings { at: pose.at, heading: 0, hitches: pose.hitches, motor: 0 }
  route = [leg_from(rig, pose, :backward, [(0, 500)])]
  var autopilot = Autopilot(rig, parts, route, readings)
  for _ in 0..10 { _ = autopilot.command(readings) }  // The servo catches up.
  expect autopilot.command(readings).speed == -parts.top_speed * percent / 100
}

test "it stands still until the servo is within 10 degrees" {
  (rig, parts, side) = (rig_with(1), Parts { servo_speed: 10 * degree }, each(-1, 1))
  route = [leg_from(rig, origin, :forward, [(side * 25, 100)])]
  var truck = Truck { pose: origin }, autopilot = Autopilot(rig, parts, route, truck.read(parts))
  for _ in 0..200 {
    truck.tick(rig, parts, Flaws { trim: 0 }, autopilot.command(truck.read(parts)))
    if truck.motor != 0 { break }
  }

  expect 15 * degree < side * truck.steering < 16 * degree
}

// The estimate's rounding errors once grew with every trailer's length, until it lost the rig.
test "it backs down 15 meters of straight" {
  rig = rig_with(each(1..=4))
  line = leg_from(rig, origin, :forward, [(0, 15_000)]).retraced()
  (status, truck) = drive(rig, Parts {}, Flaws {}, line.waypoints[0].pose, [line])
  expect status == :arrived

  // On these sensors, four trailers weave by some centimeters from the first meter on.
  if rig.trailer_count() < 4 {
    expect rig.tail(truck.pose).distance_to(rig.tail(origin)) < 10 * mm
  }
}

// Poses come from several places, which needn't agree on how many whole turns a heading includes.
test "whole turns in a route's headings make no difference to the drive" (seed: u32) {
  var rng = random.new(seed)
  rig = rig_with(rng.between(1, 3))
  start = Pose { ..origin, heading: rng.between(-360, 360) * degree }
  out = leg_from(rig, start, :forward, List.filled_by(3, _ => (rng.between(-13, 13), 100)))
  route = [out, out.retraced()]

  var respelled = copy route
  for edit leg in respelled {
    for edit waypoint in leg.waypoints {
      waypoint.pose.heading += rng.between(-2, 2) * 360 * degree
    }
  }

  expect drive(rig, Parts {}, Flaws {}, start, respelled)
    == drive(rig, Parts {}, Flaws {}, start, route)
}
