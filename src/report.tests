import ./parking { Effort }
import ./samples { run_from }
import ./trial { Rejection }
import ./units { Point }
import ./yard_file

const effort = Effort { poses: 12_345, routes: 7, bytes: 2049 }
const effort_line = "Poses searched: 12,345, in 3 of 1,024 KiB. Routes tried: 7.\n"

// A straight rig's tail is on the mark when its tractor is at (900, 500).
fn sample() -> Yard {
  yard_file.parse("""
    size 2000 1000
    tractor 100 60
    trailers 200 150
    start 1000 500 0
    bay 535 500 2
    hitch 50 2
    """)
}

fn words_for(verdict: Verdict, last_rejection: Rejection? = none) -> Text {
  describe(sample(), Result { verdict, effort: Effort { ..effort, last_rejection } }, 1 << 20)
}

test "a parked rig's report has its miss, its time and each stretch" {
  run = run_from(sample().start, [(30, 1), (10, 0), (127, -1), (3, 0)])
  expect words_for(:parked(run), each(none, :collided)) == """
    Parked: 3.0 mm and 2.0° from the mark, after 1.7 s.
      forward     30 mm
      backward   127 mm
    Sharpest hitch: 0.0°, of 50.0° allowed.
    {effort_line}
    """
}

test "the sharpest hitch can be any one, at any tick, and bent to either side" {
  var run = run_from(sample().start, [(2, -1)])
  side = each(-1, 1)
  for edit truck in run.ticks {
    truck.pose.hitches = [-side * degree, -side * degree, 0, 0, 0]
  }

  run.ticks[each(0..3)].pose.hitches[each(0..2)] = side * 25 * degree / 2
  expect words_for(:parked(run)).contains("\nSharpest hitch: 12.5°, of 50.0° allowed.\n")
}

test "each way of not parking has its own words" {
  expect words_for(:out_of_memory)
    == "Out of search memory: there may still be a way to park, so try a larger --memory.\n{effort_line}"
  expect words_for(:no_route_found)
    == "No plan found: the search gave up, though finer driving might still do it.\n{effort_line}"
  expect words_for(:no_room_in_bay)
    == "No plan found: plans end with the rig straight and in line with the mark, where it doesn't fit.\n{effort_line}"
}

test "it ends with why the last route was rejected" {
  verdict = each(Verdict.out_of_memory, :no_route_found)
  for (rejection, reason) in [
    (Rejection.collided, "the rig touched something"),
    (:stopped_by_hitch, "the autopilot stopped reversing, with a hitch near its limit"),
    (:folded, "a hitch reached its limit going forward"),
    (:missed_the_bay, "the rig stopped outside the bay's tolerance"),
    (:stalled, "the rig lost its way"),
  ] {
    expect words_for(verdict, rejection)
      == words_for(verdict) + "The last route was rejected because {reason}.\n"
  }
}

// This still holds the line if the words above are changed, or a verdict or a rejection is added.
test "nothing that it says calls parking impossible" (verdict: Verdict, rejection: Rejection?) {
  said = if verdict is :parked(_) { :parked(run_from(sample().start, [(1, -1)])) } else { verdict }
  words = words_for(said, rejection).lower_ascii()
  for phrase in ["possible", "can't", "cannot", "no way", "never", "unreachable"] {
    expect not words.contains(phrase)
  }
}
