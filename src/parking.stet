// Searches in more and more detail, until the autopilot has driven one of the routes.
import ./hardware { Truck }
import ./route { Leg }
import ./search { Detail, Search }
import ./trial { Rejection, Run }
import ./yard { Yard }

// If this many of a search's routes are rejected, its moves are too coarse, or the hardware is.
const trials_per_search = 200

// None of these says that parking is impossible, since the search only tries some of the ways to
// drive.
pub type Verdict = parked(Run) | out_of_memory | no_room_in_bay | no_route_found

pub fn Verdict.run(self) -> read Run? {
  if self is :parked(run) { run } else { none }
}

// What it took. `poses` and `routes` are totals, and `bytes` is the most that any search held.
pub data Effort {
  poses: Int = 0,
  routes: Int = 0,
  bytes: Int = 0,
  last_rejection: Rejection? = none,
}

pub data Result { verdict: Verdict, effort: Effort }

pub fn park(yard: Yard, budget: Size) -> Result {
  claim if result.verdict is :parked(run) { trial.is_accepted(yard, run.ticks) }
  claim result.effort.bytes <= budget
  claim before Search.new(_, _, given) { given == budget }
  claim (result.verdict is :out_of_memory)
    == (Search.new returned none or Search.advance returned :out_of_memory)

  // A rig that fits on the mark is never told that it doesn't.
  claim if result.verdict is :no_room_in_bay {
    not yard.is_clear_at(yard.rig.straight_from(yard.bay.at, yard.bay.heading), 0)
  }

  // So `--check` agrees with a normal run.
  claim (result.verdict is :no_room_in_bay) == not yard.has_room_in_bay()

  // It doesn't give up before it has searched all four grids.
  claim if result.verdict is :no_route_found { search_once.calls.size == 4 }

  // The first route that's accepted is used.
  claim (result.verdict is :parked(_)) == trial.drive returned _
  claim before trial.drive(_, _) { not trial.drive returned _ }

  // Every route is driven on the yard's own hardware, and not with better sensors, say.
  claim before trial.drive(given, _) { identical(given, yard) }
  claim never uses Truck.tick except [trial.drive]

  var effort = Effort {}
  if not yard.has_room_in_bay() { return Result { verdict: :no_room_in_bay, effort } }

  if yard.is_parked(yard.start) and try_route(yard, [], edit effort) is some(run) {
    return Result { verdict: :parked(run), effort }
  }

  for detail in Detail.all {
    verdict = search_once(yard, detail, budget, edit effort)
    if verdict is not :no_route_found { return Result { verdict, effort } }
  }

  Result { verdict: :no_route_found, effort }
}

fn search_once(yard: Yard, detail: Detail, budget: Size, edit effort: Effort) -> Verdict {
  claim trial.drive.calls.size <= 200

  var search = Search(yard, detail, budget) else return :out_of_memory
  earlier_poses = effort.poses
  for tried in 0..trials_per_search {
    invariant trial.drive.calls.size <= tried

    outcome = search.advance()
    effort.poses = earlier_poses + search.pose_count()
    effort.bytes = max(effort.bytes, search.bytes())
    match outcome {
      :met(start, bay) => if try_route(yard, search.route(start, bay), edit effort) is some(run) {
        return :parked(run)
      }
      :no_moves_left => break
      :out_of_memory => return :out_of_memory
    }
  }

  :no_route_found
}

fn try_route(yard: Yard, route: [Leg], edit effort: Effort) -> Run? {
  effort.routes += 1
  trial.drive(yard, route) catch rejection {
    effort.last_rejection = rejection
    return none
  }
}
