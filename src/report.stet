// Puts a result into words.
import ./parking { Result, Verdict }
import ./rig
import ./tracks
import ./trial { Run }
import ./units { degree, divide_rounded, mm, ticks_per_second }
import ./yard { Yard }

pub table Status | exit_code: u8 | headline: Str {
  parked         | 0             | "Parked"
  no_plan        | 1             | "No plan found"
  out_of_memory  | 4             | "Out of search memory"
}

pub fn status_of(verdict: Verdict) -> Status {
  claim (result.exit_code == 0) == (verdict is :parked(_))
  claim (result.exit_code == 4) == (verdict is :out_of_memory)

  match verdict {
    :parked(_) => :parked
    :out_of_memory => :out_of_memory
    :no_room_in_bay | :no_route_found => :no_plan
  }
}

pub fn describe(yard: Yard, outcome: Result, budget: Size) -> Text {
  // Running out of memory is put in words that leave the question open.
  claim if outcome.verdict is :out_of_memory {
    result.starts_with("Out of search memory: there may still be a way to park")
  }

  details = match outcome.verdict {
    :parked(run) => describe_run(yard, run)
    :out_of_memory => "there may still be a way to park, so try a larger --memory.\n"
    :no_room_in_bay =>
      "plans end with the rig straight and in line with the mark, where it doesn't fit.\n"
    :no_route_found => "the search gave up, though finer driving might still do it.\n"
  }

  effort = outcome.effort
  memory = "{kibibytes(effort.bytes)} of {kibibytes(budget)} KiB"
  var text = "{status_of(outcome.verdict).headline}: {details}"
  text.add("Poses searched: {effort.poses.with_commas()}, in {memory}. ")
  text.add("Routes tried: {effort.routes}.\n")
  if outcome.verdict is not :parked(_) and effort.last_rejection is some(rejection) {
    text.add("The last route was rejected because {rejection.reason}.\n")
  }

  text
}

// Returns what `--check` prints.
pub fn measurements(yard: Yard) -> Text {
  claim if yard.has_room_in_bay() {
    result.ends_with(": yes\n")
  } else {
    result.ends_with(": no\n")
  }

  tail = yard.rig.exact_tail(yard.start)
  var text = "Length: {divide_rounded(yard.rig.length(), mm)} mm\n"
  text.add("Tail: {divide_rounded(tail.x, mm)} {divide_rounded(tail.y, mm)}\n")
  text + if yard.has_room_in_bay() { "Room in the bay: yes\n" } else { "Room in the bay: no\n" }
}

fn describe_run(yard: Yard, run: Run) -> Text {
  seconds = F64(run.ticks.size - 1) / F64(ticks_per_second)
  (distance, angle) = yard.miss(run.ticks[run.ticks.size - 1].pose)
  miss = "{(F64(distance) / F64(mm)).to_fixed(1)} mm and {degrees(angle)}"
  var text = "{miss} from the mark, after {seconds.to_fixed(1)} s.\n"
  for stretch in tracks.stretches(run) {
    length = "{divide_rounded(stretch.length, mm)}"
    text.add("  {stretch.gear.name.pad_end(8)} {length.pad_start(5)} mm\n")
  }

  sharpest = sharpest_hitch(run)
  text + "Sharpest hitch: {degrees(sharpest)}, of {degrees(yard.parts.hitch_limit)} allowed.\n"
}

fn sharpest_hitch(run: Run) -> Int {
  claim every truck in run.ticks {
    every hitch in truck.pose.hitches { -result <= hitch <= result }
  }

  claim result == 0 or reaches(run, result)

  var most = 0
  for truck in run.ticks { most = max(most, rig.sharpest(truck.pose.hitches)) }
  most
}

spec fn reaches(run: Run, angle: Int) -> Bool {
  any truck in run.ticks {
    any hitch in truck.pose.hitches { hitch.abs() == angle }
  }
}

fn degrees(angle: Int) -> Text { "{(F64(angle) / F64(degree)).to_fixed(1)}°" }
fn kibibytes(bytes: Int) -> Text { bytes.ceil_div(1024).with_commas() }
