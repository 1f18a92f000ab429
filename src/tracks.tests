import ./samples { origin, rig_towing, rig_with, run_from }

test "a run is split where the gear changes, and not where it pauses" {
  found = stretches(run_from(origin, [(1, 0), (3, 1), (1, 0), (3, 1), (1, 0), (2, -1), (1, 0)]))
  expect found.map(stretch => (stretch.gear, stretch.length / mm))
    == [(:forward, 6), (:backward, 2)]
  expect found.map(stretch => stretch.poses.map(pose => pose.at.x / mm)) == [[0, 4, 6], [6, 4]]
  expect stretches(run_from(origin, [(1, 0)])).is_empty()
}

test "every wheel has a track, which belongs to its unit" {
  tracks = stretches(run_from(origin, [(1, 1)]))[0].tracks(rig_with(2))
  expect tracks.map(track => track.unit) == [0, 0, 0, 0, 1, 1, 2, 2]
  expect tracks[7].points
    == [Point { x: -340 * mm, y: -25 * mm }, Point { x: -339 * mm, y: -25 * mm }]
}

test "a straight rig's wheels are where its lengths put them" {
  expect wheels_at(rig_towing([200, 150]), origin).map(wheel => (wheel.x / mm, wheel.y / mm))
    == [(100, 25), (100, -25), (0, 25), (0, -25), (-200, 25), (-200, -25), (-350, 25), (-350, -25)]
}
