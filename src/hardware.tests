import ./samples { origin }

const sample = Rig { width: 60 * mm, lengths: [100 * mm, 200 * mm] }
const perfect = Flaws { trim: 0, slip: 0 }

fn after(ticks: Int, flaws: Flaws, command: Command) -> Truck {
  var truck = Truck { pose: origin }
  for _ in 0..ticks { truck.tick(sample, Parts {}, flaws, command) }
  truck
}

test "the servo takes its time, and stops at the lock" {
  hard_left = Command { speed: 0, steering: 90 * degree }
  expect divide_rounded(after(50, perfect, hard_left).steering, degree) == 20
  expect after(200, Flaws {}, hard_left).steering == 35 * degree
}

test "the motor speeds up gradually, and stops at once" {
  back = Command { speed: -default_top_speed, steering: 0 }
  expect after(25, perfect, back).motor == -default_top_speed / 2

  var truck = after(60, perfect, back)
  expect truck.motor == -default_top_speed
  moving = truck.pose
  truck.tick(sample, Parts {}, perfect, Command { speed: 0, steering: 0 })
  expect truck.pose == moving
}

test "the motor takes half a second to reach any top speed, evenly, and never passes it" {
  (top, sign) = (each(20..=500), each(-1, 1))
  parts = Parts { top_speed: top * mm_per_second }
  var truck = Truck { pose: origin }
  for tick in 1..=60 {
    truck.tick(sample, parts, perfect, Command { speed: sign * max_speed, steering: 0 })
    expect truck.motor == sign * top * 10 * min(tick, 50) / 50
  }
}

test "at any top speed, the slip comes off it, and the servo is no faster" {
  (top, sign) = (each(20, 25, 400, 500), each(-1, 1))
  parts = Parts { top_speed: top * mm_per_second }
  flaws = Flaws { trim: 0, slip: 20 }
  var truck = Truck { pose: origin, motor: sign * parts.top_speed }
  for _ in 0..100 {
    truck.tick(sample, parts, flaws, Command { speed: truck.motor, steering: 0 })
  }

  expect truck.pose.at == Point { x: sign * top * 800, y: 0 }

  hard_left = Command { speed: truck.motor, steering: 90 * degree }
  for _ in 0..50 { truck.tick(sample, parts, flaws, hard_left) }
  expect divide_rounded(truck.steering, degree) == 20
}

test "slip shortens a drive, and trim bends it" {
  ahead = Command { speed: default_top_speed, steering: 0 }
  expect after(100, perfect, ahead).pose.at == Point { x: 75_500, y: 0 }
  expect after(100, Flaws { trim: 0, slip: 10 }, ahead).pose.at == Point { x: 67_950, y: 0 }
  expect after(100, Flaws { trim: degree, slip: 0 }, ahead).pose.heading > degree / 2
}

test "a hitch sensor reports the middle of its step" {
  hitches = [0, -1, 2 * degree - 1, 2 * degree, -45 * degree]
  truck = Truck { pose: Pose { at: Point { x: 1499, y: -1501 }, heading: degree / 5, hitches } }
  expect truck.read(Parts {}) == Readings {
    at: Point { x: mm, y: -2 * mm },
    heading: degree / 4,
    hitches: [degree, -degree, degree, 3 * degree, -45 * degree],
    motor: 0,
  }
}
