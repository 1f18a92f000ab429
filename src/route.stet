// A plan, as the poses that the rig should pass through.
import ./rig { Pose }

pub table Gear | sign: Int {
  forward      | 1
  backward     | -1
}

pub fn Gear.opposite(self) -> Gear {
  if self == :forward { :backward } else { :forward }
}

// `steering` takes the rig from this waypoint to the next.
pub data Waypoint { pose: Pose, steering: Int }

// A stretch that's driven in one gear. It needn't begin exactly where the last one ended, since the
// autopilot treats a gap like any other error.
pub data Leg { gear: Gear, waypoints: List<Waypoint> } where waypoints.size >= 2

pub type Route = List<Leg>

// Returns how far the tractor goes.
pub fn Leg.length(self) -> Int {
  var length = 0
  for i in 1..@waypoints.size {
    length += @waypoints[i].pose.at.distance_to(@waypoints[i - 1].pose.at)
  }

  length
}

// Returns the same track, driven from its other end. Rolling wheels retrace their path exactly if
// the steering does.
pub fn Leg.retraced(self) -> Leg {
  last = @waypoints.size - 1
  waypoints = List.filled_by(@waypoints.size, i => {
    Waypoint {
      pose: @waypoints[last - i].pose,
      steering: @waypoints[max(last - i - 1, 0)].steering,
    }
  })

  Leg { gear: @gear.opposite(), waypoints }
}
