import bytes
import ./samples { origin }

fn node_on(side: Side) -> Node { Node { pose: PackedPose.of(origin), side } }

test "a node takes the memory that the budget counts for it" {
  size = bytes.memory_size(Store(100_000)) else panic("it can't be measured")
  expect size / 100_000 == bytes_per_node
}

test "a pose is packed to within a 300th of a degree" (x: i32, y: i32, heading: i32, fine: i16) {
  hitch = Int(fine) * 2880  // This spans 90 degrees each way.
  pose = Pose { at: Point { x, y }, heading, hitches: [hitch; max_trailers] }
  unpacked = PackedPose.of(pose).unpacked()
  expect unpacked.at == pose.at and units.shortest(unpacked.heading - heading).abs() <= degree / 300
  expect unpacked.hitches.all(angle => (angle - hitch).abs() <= degree / 300)
}

type Delay = Int where 0 <= it <= max_delay
type Action = add(Side, Delay) | take_next(Side)

test "each side's nodes come out in the order that they're due" (actions: List<Action>) {
  var store = Store(actions.size + 1), due = [Map<Id, Int>(), Map<Id, Int>()], now = [0, 0]
  for action in actions {
    match action {
      :add(side, delay) => {
        due[Int(side)][Id(store.count)] = now[Int(side)] + delay
        store.add(node_on(side), 0, delay)
      }
      :take_next(side) => {
        soonest = due[Int(side)].values().min()
        taken = store.take_next(side)
        expect (taken is none) == (soonest is none)
        if taken is some((id, was_taken)) {
          expect due[Int(side)].swap_remove(id) == soonest and not was_taken
          now[Int(side)] = soonest else panic("nothing was due")
        }
      }
    }
  }
}

test "a node that's queued again is known to have been taken" {
  var store = Store(1)
  store.add(node_on(:bay), 0, 5)
  expect store.is_full() and store.take_next(:bay) == (0, false)
  store.queue(0, max_delay)
  expect store.take_next(:bay) == (0, true) and store.take_next(:bay) is none
}

test "a node is found again by its neighborhood" (neighborhoods: List<u8>) {
  var store = Store(neighborhoods.size + 1)
  for neighborhood in neighborhoods { store.add(node_on(:start), neighborhood, 0) }
  for id, neighborhood in neighborhoods {
    var times_found = 0
    store.each_nearby(neighborhood, (found, _) => { times_found += Int(Int(found) == id) })
    expect times_found == 1
  }
}
