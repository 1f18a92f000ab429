// Rigs, routes and runs that several modules' tests use.
import ./hardware { Truck }
import ./model { Outline, Scene, Spot }
import ./parking
import ./rig { Pose, Rig, slope }
import ./route { Gear, Leg, Waypoint }
import ./trial { Run }
import ./units { Point, degree, mm }
import ./yard { Yard }

pub const origin = Pose { at: Point { x: 0, y: 0 }, heading: 0 }

pub fn point(x: Int, y: Int) -> Point { Point { x: x * mm, y: y * mm } }

// The trailers' lengths are in millimeters.
pub fn rig_towing(trailers: [Int]) -> Rig {
  var lengths: List<rig.Length> = [100 * mm]
  for length in trailers { lengths.push(length * mm) }
  Rig { width: 60 * mm, lengths }
}

pub fn rig_with(trailer_count: Int) -> Rig {
  rig_towing([180, 160, 160, 160, 160][..trailer_count])
}

// The rig has to pull forward and then back around a corner.
pub fn corner_scene() -> Scene {
  Scene {
    size: (1560.0, 1200.0),
    width: 60.0,
    lengths: [100.0, 130.0, 110.0],
    start: Spot { x: 400.0, y: 700.0, heading: 0.0 },
    bay: Spot { x: 700.0, y: 50.0, heading: 90.0 },
  }
}

// The same, with a shape of its own for each unit, and both couplings off their axles.
pub fn shaped_corner_scene() -> Scene {
  outlines = Map.of_pairs([
    (0, Outline { front: 35.0, rear: 25.0, width: 54.0 }),
    (1, Outline { front: 10.0, rear: 20.0, width: 72.0 }),
    (2, Outline { front: -30.0, rear: 60.0, width: 40.0 }),
  ])

  Scene { ..corner_scene(), outlines, couplings: Map.of_pairs([(1, -15.0), (2, 40.0)]) }
}

pub fn parked_run(yard: Yard) -> Run {
  :parked(run) = parking.park(yard, 1 << 20).verdict else panic("it didn't park")
  run
}

// A run along the x axis. Each stretch is a number of ticks, and a speed in millimeters a tick.
pub fn run_from(start: Pose, stretches: [(Int, Int)]) -> Run {
  var truck = Truck { pose: start }, ticks: List<Truck> = [truck]
  for (count, speed) in stretches {
    for _ in 0..count {
      truck.motor = speed * mm
      truck.pose.at.x += speed * mm
      ticks.push(truck)
    }
  }

  Run { ticks }
}

// Each stretch is a steering angle in degrees, and a distance in millimeters.
pub fn leg_from(rig: Rig, start: Pose, gear: Gear, stretches: [(Int, Int)]) -> Leg {
  var pose = copy start, waypoints = List<Waypoint>()
  for (steering, distance) in stretches {
    for _ in 0..distance by 10 {
      waypoints.push(Waypoint { pose, steering: steering * degree })
      rig.roll(edit pose, slope(steering * degree), gear.sign * 10 * mm)
    }
  }

  waypoints.push(Waypoint { pose, steering: 0 })
  Leg { gear, waypoints }
}
