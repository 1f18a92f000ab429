import random
import ./rig { Pose }
import ./units { degree }
import ./yard_file

const plenty = 8 << 20
const corner = "size 1600 1200\ntractor 100 60\ntrailers 180\nstart 300 700 0\nbay 700 50 90\n"

fn verdict_for(text: Str, budget: Size = plenty) -> Verdict {
  park(yard_file.parse(text), budget).verdict
}

test "a rig backs around a corner" {
  expect verdict_for(corner + "box 500 200 200 400\nbox 900 200 200 400") is :parked(_)
}

test "a rig that's lined up just backs in" {
  :parked(run) = verdict_for(corner.replace("300 700 0", "700 900 90")) else panic("not parked")
  expect run.ticks.all(truck => truck.motor <= 0)
}

test "a rig that's already parked stays where it is, and needs no memory" {
  :parked(run) = verdict_for(corner.replace("300 700 0", "700 245 90"), 0) else {
    panic("not parked")
  }

  expect run.ticks.all(truck => truck.pose == run.ticks[0].pose)
}

test "a bay can be hard against the table's edge" {
  expect verdict_for(corner.replace("700 50 90", "700 0 90")) is :parked(_)
}

test "a bay that the straight rig doesn't fit in isn't searched for" {
  expect verdict_for(corner + "box 700 300 10 10") is :no_room_in_bay
}

test "with too little memory, a yard that can be parked in is only ever out of memory" {
  expect verdict_for(corner, each(0, 1, 5000, 9000, 12_345)) is :out_of_memory
}

test "a rig that's boxed in has no route" {
  cage = "box 260 780 460 10\nbox 260 620 460 10\nbox 60 700 10 90\nbox 460 700 10 90"
  expect verdict_for(corner + cage) is :no_route_found
}

// A model of the rig's outline, in floats and from README.md's words, which shares nothing with
// the code that judges a run. Each unit is its axle, its heading and its length.
fn model_units(pose: Pose, lengths: [F64]) -> List<(F64, F64, F64, F64)> {
  var (x, y) = (F64(pose.at.x) / 1000.0, F64(pose.at.y) / 1000.0)
  var heading = (F64(pose.heading) / F64(degree)).to_radians()
  var found: List<(F64, F64, F64, F64)> = [(x, y, heading, lengths[0])]
  for i, length in lengths[1..] {
    heading -= (F64(pose.hitches[i]) / F64(degree)).to_radians()
    (x, y) = (x - length * heading.cos(), y - length * heading.sin())
    found.push((x, y, heading, length))
  }

  found
}

test "among scattered pins, an accepted run covers none, and ends in the bay" (seed: u32) {
  set_time_limit(120s)
  var rng = random.new(seed)
  lengths = List.filled_by(rng.between(2, 4), _ => F64(rng.between(100, 180)))
  pins = List.filled_by(8, _ => (F64(rng.between(800, 2000)), F64(rng.between(0, 1500))))
  text = """
    size 2000 1500
    tractor {lengths[0]} 60
    trailers {lengths[1..].map(length => "{length}").join(" ")}
    start 650 {rng.between(700, 1200)} {rng.between(-15, 15)}
    bay 400 20 90
    flaws {rng.between(-3, 3)} {rng.between(0, 10)}
    {pins.map(((x, y)) => "box {x} {y} 0 0").join("\n")}
    """

  // The sample yards show that it finds plans. Here, it may give up, but it mustn't be wrong.
  yard = yard_file.parse(text) catch _ { return }  // A pin is under the tractor.
  :parked(run) = park(yard, 1 << 20).verdict else return
  for truck in run.ticks {
    expect truck.pose.hitches.all(hitch => hitch.abs() < 60 * degree)
    for (x, y, heading, length) in model_units(truck.pose, lengths) {
      (cos, sin) = (heading.cos(), heading.sin())
      for (pin_x, pin_y) in pins {
        (ahead, left) =
          ((pin_x - x) * cos + (pin_y - y) * sin, (pin_y - y) * cos - (pin_x - x) * sin)
        expect not (-15.0 <= ahead <= length + 15.0 and left.abs() <= 30.0)
      }

      for (ahead, left) in [
        (-15.0, -30.0),
        (-15.0, 30.0),
        (length + 15.0, -30.0),
        (length + 15.0, 30.0),
      ] {
        expect 0.0 < x + ahead * cos - left * sin < 2000.0
        expect 0.0 < y + ahead * sin + left * cos < 1500.0
      }
    }
  }

  (x, y, heading, _) = model_units(run.ticks[run.ticks.size - 1].pose, lengths)[lengths.size - 1]
  expect (x - 15.0 * heading.cos() - 400.0).hypot(y - 15.0 * heading.sin() - 20.0) < 10.01
  expect heading.sin() > 3.01.to_radians().cos()
}
