import ./hardware { Truck }
import ./samples { rig_with }

// A run along the x axis, at these speeds in millimeters a tick.
fn run_at(speeds: [Int]) -> Run {
  var truck = Truck { pose: Pose { at: Point { x: 0, y: 0 }, heading: 0 } }
  var ticks: List<Truck> = [truck]
  for speed in speeds {
    truck.motor = speed * mm
    truck.pose.at.x += speed * mm
    ticks.push(truck)
  }

  Run { ticks }
}

test "a run is split where the gear changes, and not where it pauses" {
  found = stretches(run_at([0, 1, 1, 1, 0, 1, 1, 1, 0, -1, -1, 0]))
  expect found.map(stretch => (stretch.gear, stretch.length / mm))
    == [(:forward, 6), (:backward, 2)]
  expect found.map(stretch => stretch.poses.map(pose => pose.at.x / mm)) == [[0, 4, 6], [6, 4]]
  expect stretches(run_at([0])).is_empty()
}

test "every wheel has a track, which belongs to its unit" {
  tracks = stretches(run_at([1]))[0].tracks(rig_with(2))
  expect tracks.map(track => track.unit) == [0, 0, 0, 0, 1, 1, 2, 2]
  expect tracks[7].points
    == [Point { x: -340 * mm, y: -25 * mm }, Point { x: -339 * mm, y: -25 * mm }]
}

test "a straight rig's wheels are where its lengths put them" {
  rig = Rig { width: 60 * mm, lengths: [100 * mm, 200 * mm, 150 * mm] }
  expect wheels_at(rig, Pose { at: Point { x: 0, y: 0 }, heading: 0 })
      .map(wheel => (wheel.x / mm, wheel.y / mm))
    == [(100, 25), (100, -25), (0, 25), (0, -25), (-200, 25), (-200, -25), (-350, 25), (-350, -25)]
}
