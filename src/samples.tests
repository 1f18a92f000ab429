// Rigs and routes that several modules' tests use.
import ./rig { Pose, Rig, slope }
import ./route { Gear, Leg, Waypoint }
import ./units { degree, mm }

pub fn rig_with(trailer_count: Int) -> Rig {
  var lengths: List<rig.Length> = [100 * mm]
  for length in [180, 160, 160, 160, 160][..trailer_count] { lengths.push(length * mm) }
  Rig { width: 60 * mm, lengths }
}

// Each stretch is a steering angle in degrees, and a distance in millimeters.
pub fn leg_from(rig: Rig, start: Pose, gear: Gear, stretches: [(Int, Int)]) -> Leg {
  var pose = copy start, waypoints = List<Waypoint>()
  for (steering, distance) in stretches {
    for _ in 0..distance by 10 {
      waypoints.push(Waypoint { pose, steering: steering * degree })
      rig.roll(edit pose, slope(steering * degree), gear.sign * 10 * mm)
    }
  }

  waypoints.push(Waypoint { pose, steering: 0 })
  Leg { gear, waypoints }
}
