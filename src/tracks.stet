// What a run leaves on the table, for the report and the pictures.
import ./rig { Axle, Pose, Rig }
import ./route { Gear }
import ./trial { Run }
import ./units { Point, mm }

// A run's poses are kept at about this spacing.
const spacing = 4 * mm

// The part of a run between two changes of gear. `length` is how far the tractor went.
pub data Stretch { gear: Gear, length: Int, poses: List<Pose> }

pub fn stretches(run: Run) -> List<Stretch> {
  var found = List<Stretch>()
  for i in 1..run.ticks.size {
    (before, truck) = (run.ticks[i - 1].pose, run.ticks[i])
    if truck.motor == 0 { continue }
    gear: Gear = if truck.motor > 0 { :forward } else { :backward }
    if found.last()?.gear != gear {
      found.push(Stretch { gear, length: 0, poses: [before, before] })
    }

    // The last pose follows the rig, until it's far enough along to be left behind.
    edit stretch = found[found.size - 1]
    stretch.length += truck.pose.at.distance_to(before.at)
    last = stretch.poses.size - 1
    if stretch.poses[last].at.distance_to(stretch.poses[last - 1].at) >= spacing {
      stretch.poses.push(truck.pose)
    } else {
      stretch.poses[last] = truck.pose
    }
  }

  found
}

pub data Track { unit: Int, points: List<Point> }

// Returns a track for every wheel.
pub fn Stretch.tracks(self, rig: Rig) -> List<Track> {
  wheels = @poses.map(pose => wheels_at(rig, pose))
  List.filled_by(wheels[0].size, wheel => {
    // The tractor has the first four wheels, and each trailer has two.
    Track { unit: max(wheel / 2 - 1, 0), points: wheels.map(points => points[wheel]) }
  })
}

// Returns where the wheels touch the table, left and then right, from the front axle to the last.
fn wheels_at(rig: Rig, pose: Pose) -> List<Point> {
  axles = rig.axles(pose)
  front = Axle { ..axles[0], at: pose.at.moved(axles[0].facing, rig.lengths[0]) }
  var wheels = List<Point>()
  for row in 0..=rig.unit_count() {
    axle = if row == 0 { front } else { axles[row - 1] }
    half_track = rig.shape(max(row - 1, 0)).width * 5 / 12
    wheels.push(axle.at.moved(axle.facing.left(), half_track))
    wheels.push(axle.at.moved(axle.facing.left(), -half_track))
  }

  wheels
}
