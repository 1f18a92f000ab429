import random { Rng }
import ./block { Block }
import ./hardware { Flaws, Parts }
import ./model { Outline, Scene, Spot, draw, draw_coupling }
import ./rig { Pose }
import ./route { Gear }
import ./samples { leg_from, point, rig_with }
import ./units { Direction, Point, degree, mm, mm_per_second }
import ./yard { Bay }
import ./yard_file

// The tail starts at x = 1145, which is 500 mm from the bay.
fn open_yard() -> Yard {
  Yard {
    size: point(3000, 2000),
    rig: rig_with(2),
    start: Pose { at: point(1500, 1000), heading: 0 },
    bay: Bay { at: point(645, 1000), heading: 0 },
  }
}

fn backing(yard: Yard, steering: Int, distance: Int) -> List<Leg> {
  [leg_from(yard.rig, yard.start, :backward, [(steering, distance)])]
}

test "a clear run into the bay is accepted, and never jumps" {
  yard = open_yard()
  ticks = drive(yard, backing(yard, 0, 500)).ticks
  expect ticks[0].pose == yard.start and yard.is_parked(ticks[ticks.size - 1].pose)
  for i in 1..ticks.size {
    expect ticks[i].pose.at.distance_to(ticks[i - 1].pose.at) <= default_top_speed
  }
}

test "every tick is kept, in either gear" {
  yard = open_yard()
  out = leg_from(yard.rig, yard.start, :forward, [(0, 200)])
  back = leg_from(yard.rig, out.waypoints[20].pose, :backward, [(0, 700)])
  ticks = drive(yard, [out, back]).ticks
  expect ticks.any(truck => truck.motor > 0) and ticks.any(truck => truck.motor < 0)
  for i in 1..ticks.size {
    expect ticks[i].pose.at.distance_to(ticks[i - 1].pose.at) <= ticks[i].motor.abs()
  }
}

// The autopilot starts out knowing nothing of the trim, so it commands no steering.
test "the yard's trim pulls the wheels to one side" {
  trim = each(-5, -1, 0, 3) * degree
  yard = Yard {
    ..open_yard(),
    parts: Parts { servo_speed: 1000 * degree },
    flaws: Flaws { trim, slip: 0 },
    bay: Bay { at: point(1145, 1000), heading: 0 },
  }

  expect drive(yard, []).ticks.map(truck => truck.steering) == [0, trim]
}

test "the yard's slip makes the motor turn further" {
  slip = each(0, 10, 20)
  yard = Yard { ..open_yard(), flaws: Flaws { trim: 0, slip } }
  ticks = drive(yard, backing(yard, 0, 500)).ticks
  turned = -ticks.sum(truck => truck.motor)
  moved = yard.start.at.x - ticks[ticks.size - 1].pose.at.x
  expect units.divide_rounded(100 * moved, turned) == 100 - slip
}

// On coarse sensors a rig sometimes wanders off a straight, at any speed, so these are fine ones.
test "on a straight, a rig cruises at its top speed in either gear" {
  (top, gear) = (each(20, 133, 500), each(Gear.all))
  yard = Yard {
    ..open_yard(),
    size: point(5000, 2000),
    parts: Parts { top_speed: top * mm_per_second, sensor_step: degree / 10 },
    flaws: Flaws { trim: 0, slip: 0 },
    start: Pose { at: point(2500, 1000), heading: 0 },
    bay: Bay { at: point(2145 + gear.sign * 2000, 1000), heading: 0 },
  }

  ticks = drive(yard, [leg_from(yard.rig, yard.start, gear, [(0, 2000)])]).ticks
  expect ticks.all(truck => truck.motor.abs() <= top * 10)
  expect ticks.any(truck => gear.sign * truck.motor * 100 >= top * 10 * 99)

  // It loses a quarter of a second in setting off, and as long as 92 mm would take in slowing to a
  // stop. Each correction of its steering slows it a little too.
  seconds = F64(ticks.size - 1) / 100.0 - 0.25
  expect 2000.0 < seconds * F64(top) < 2092.0 * 1.1
}

test "a slow motor is given the time that it needs" {
  yard = Yard {
    ..open_yard(),
    size: point(9000, 2000),
    parts: Parts { top_speed: 20 * mm_per_second },
    start: Pose { at: point(8000, 1000), heading: 0 },
  }

  expect drive(yard, backing(yard, 0, 7000)).ticks.size > 350 * ticks_per_second
}

test "a pin that only the middle of the run would touch rejects it" {
  yard = Yard { ..open_yard(), obstacles: [Block(point(1130, 1020), Direction.of(0), 0, 0)] }
  longer = Yard { ..yard, bay: Bay { at: point(445, 1000), heading: 0 } }
  expect longer.is_clear_at(longer.start) and longer.is_clear_at(longer.target())
  expect drive(longer, backing(longer, 0, 700)) fails :collided
}

// A bent rig at any speed, with drawbars, on an empty table where it's parked wherever it stops.
fn roomy_scene(edit rng: Rng) -> Scene {
  var scene = Scene {
    size: (8000.0, 8000.0),
    width: draw(edit rng, 20, 60),
    lengths: List.filled_by(rng.between(2, 4), _ => draw(edit rng, 150, 500)),
    start: Spot { x: 4000.0, y: 4000.0, heading: draw(edit rng, -180, 180) },
    bay: Spot { x: 4000.0, y: 4000.0, heading: 0.0 },
    tolerance: (20_000.0, 180.0),
    top_speed: draw(edit rng, 20, 500),
    hitch_limit: 90.0,
  }

  for unit in 1..scene.lengths.size {
    scene.hitches.push(draw(edit rng, -30, 30))
    scene.couplings[unit] = draw_coupling(edit rng, scene.lengths, unit)
    scene.outlines[unit] = Outline { front: draw(edit rng, -140, -100), rear: 10.0, width: 20.0 }
  }

  scene
}

// Returns a point on a bar, or a tenth of a millimeter inside a body's corner.
fn covered_point(edit rng: Rng, scene: Scene, pose: Pose) -> Point {
  parts = scene.bodies(pose) + scene.bars(pose)
  part = parts[rng.below(parts.size)]
  (end, side) = ([-1.0, 1.0][rng.below(2)], [-1.0, 1.0][rng.below(2)])
  spot = if part.width == 0.0 {
    part.center.moved(end * rng.float() * max(part.length / 2.0 - 0.1, 0.0))
  } else {
    part.center.moved(end * (part.length / 2.0 - 0.1), side * (part.width / 2.0 - 0.1))
  }

  spot.straight_pose().at
}

// The autopilot can't see boxes, so it drives just the same with the pin there.
test "a pin anywhere that the rig covers, at any moment of a tick, rejects the run" (seed: u32) {
  var rng = random.new(seed)
  scene = roomy_scene(edit rng)
  yard = yard_file.parse(scene.text())
  (gear, steering) = (Gear.all[rng.below(2)], rng.between(-20, 20))
  route = [leg_from(yard.rig, yard.start, gear, [(steering, 40)])]
  ticks = drive(yard, route).ticks
  for _ in 0..5 {
    i = rng.between(1, ticks.size - 1)
    travel = ticks[i].motor * rng.below(100 - yard.flaws.slip) / 100
    pose = yard.rig.rolled(ticks[i - 1].pose, rig.slope(ticks[i].steering), travel)
    pin = Block(covered_point(edit rng, scene, pose), Direction.of(rng.below(360) * degree), 0, 0)
    expect drive(Yard { ..yard, obstacles: [pin] }, route) fails :collided
  }
}

test "a run that ends short of the bay is rejected" {
  expect drive(open_yard(), backing(open_yard(), 0, 480)) fails :missed_the_bay
  expect drive(open_yard(), []) fails :missed_the_bay
}

test "a run that folds the rig is rejected, in either gear" {
  yard = open_yard()
  expect drive(yard, backing(yard, 20, 200)) fails :stopped_by_hitch
  expect drive(yard, [leg_from(yard.rig, yard.start, :forward, [(34, 800)])]) fails :folded
}

test "a rig that never reaches the end of its route is rejected" {
  yard = Yard { ..open_yard(), size: point(20_000, 20_000) }
  far_away = Pose { at: point(19_000, 1000), heading: 0 }
  expect drive(yard, [leg_from(yard.rig, far_away, :forward, [(0, 10)])]) fails :stalled
}
