import ./yard_file

const plenty = 8 << 20
const corner = "size 1600 1200\ntractor 100 60\ntrailers 180\nstart 300 700 0\nbay 700 50 90\n"

fn verdict_for(text: Str, budget: Size = plenty) -> Verdict {
  park(yard_file.parse(text), budget).verdict
}

test "a rig backs around a corner" {
  expect verdict_for(corner + "box 500 200 200 400\nbox 900 200 200 400") is :parked(_)
}

test "a rig that's lined up just backs in" {
  :parked(run) = verdict_for(corner.replace("300 700 0", "700 900 90")) else panic("not parked")
  expect run.ticks.all(truck => truck.motor <= 0)
}

test "a rig that's already parked stays where it is, and needs no memory" {
  :parked(run) = verdict_for(corner.replace("300 700 0", "700 245 90"), 0) else {
    panic("not parked")
  }

  expect run.ticks.all(truck => truck.pose == run.ticks[0].pose)
}

test "a bay can be hard against the table's edge" {
  expect verdict_for(corner.replace("700 50 90", "700 0 90")) is :parked(_)
}

test "a bay that the straight rig doesn't fit in isn't searched for" {
  expect verdict_for(corner + "box 700 300 10 10") is :no_room_in_bay
}

test "with too little memory, a yard that can be parked in is only ever out of memory" {
  expect verdict_for(corner, each(0, 1, 5000, 9000, 12_345)) is :out_of_memory
}

test "a rig that's boxed in has no route" {
  cage = "box 260 780 460 10\nbox 260 620 460 10\nbox 60 700 10 90\nbox 460 700 10 90"
  expect verdict_for(corner + cage) is :no_route_found
}
