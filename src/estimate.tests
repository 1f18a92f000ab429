import ./hardware { Command, Flaws, Slip, Trim, Truck, default_top_speed }
import ./samples { origin }
import ./units { Point, mm_per_second }

const sample = Rig { width: 60 * mm, lengths: [100 * mm, 180 * mm, 150 * mm] }

test "after a meter's weaving, it knows more than the sensors say" (trim: Trim, slip: Slip) {
  parts = Parts { sensor_step: 6 * degree }
  couplings = each([0; 5], [50 * mm, -35 * mm, 0, 0, 0], [-25 * mm, 90 * mm, 0, 0, 0])
  rig = Rig { ..sample, couplings }
  hitches = [2 * degree, -2 * degree, 0, 0, 0]
  var truck = Truck { pose: Pose { at: Point { x: 400, y: -300 }, heading: degree / 9, hitches } }
  var estimate = Estimate(parts, truck.read(parts))
  for tick in 0..1300 {
    command = Command {
      speed: default_top_speed,
      steering: [10, -10, 0][min(tick / 300, 2)] * degree,
    }

    truck.tick(rig, parts, Flaws { trim, slip }, command)
    estimate.update(rig, parts, command.steering, truck.read(parts))
  }

  expect (estimate.trim - trim).abs() < degree / 4
  expect estimate.pose.at.distance_to(truck.pose.at) < 4 * mm
  for i in 0..2 {
    expect (estimate.pose.hitches[i] - truck.pose.hitches[i]).abs() < degree / 4
  }
}

test "at any speed, slip doesn't leave it far ahead of the rig" {
  parts = Parts { top_speed: each(20, 100, 250, 500) * mm_per_second }
  command = Command { speed: each(-1, 1) * parts.top_speed, steering: 0 }
  var truck = Truck { pose: origin }
  var estimate = Estimate(parts, truck.read(parts))
  while truck.pose.at.x.abs() < 300 * mm {
    truck.tick(sample, parts, Flaws { trim: 0, slip: 20 }, command)
    estimate.update(sample, parts, command.steering, truck.read(parts))
    expect (estimate.pose.at.x - truck.pose.at.x).abs() < 4 * mm
  }
}
