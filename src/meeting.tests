import ./samples { rig_with }
import ./store { Node, PackedPose, no_node }
import ./units { mm }

fn pose(x: Int, y: Int, heading: Int = 0, last_hitch: Int = 0) -> Pose {
  hitches = [0, last_hitch * degree, 0, 0, 0]
  Pose { at: Point { x: x * mm, y: y * mm }, heading: heading * degree, hitches }
}

// Returns the place of the partner that a node at (1000, 1000) on the start's side finds.
fn partner_among(others: [Pose], side: Side = :bay, parent: Id = 0) -> Id? {
  meetings = Meetings(rig_with(2), 80 * mm)
  var store = Store(others.size + 1)
  for other in others {
    store.add(
      Node { pose: PackedPose.of(other), parent, side },
      meetings.neighborhood(side, other),
      0,
    )
  }

  store.add(Node { pose: PackedPose.of(pose(1000, 1000)), side: :start }, 0, 0)
  meetings.partner(store, Id(others.size))
}

test "poses meet if they're up to half a move apart, in any square" {
  expect partner_among([pose(each(960, 1000, 1040), each(986, 1014), each(0, 360))]) == 0
}

test "the closest is chosen" {
  expect partner_among([pose(1000, 1010), pose(1030, 998), pose(1000, 995)]) == 1
}

test "they don't meet if any unit is too far out" {
  far = [pose(1050, 1000), pose(1000, 1016), pose(1000, 1000, 3), pose(1000, 1000, 0, 7)]
  expect partner_among(far) is none
}

test "a tree doesn't meet itself, or the bay's root" {
  expect partner_among([pose(1000, 1000)], side: :start) is none
  expect partner_among([pose(1000, 1000)], parent: no_node) is none
}
