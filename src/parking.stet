// Searches in more and more detail, until the autopilot has driven one of the routes.
import ./route { Leg }
import ./search { Detail, Search }
import ./trial { Rejection, Run }
import ./yard { Yard }

// If this many of a search's routes are rejected, its moves are too coarse, or the hardware is.
const trials_per_search = 200

pub type Verdict =
  | parked(Run)
  | out_of_memory
  | no_room_in_bay
  | no_route_found
  | not_drivable(Rejection)  // with the last route's fault

pub fn Verdict.run(self) -> read Run? {
  if self is :parked(run) { run } else { none }
}

// What it took. `poses` and `routes` are totals, and `bytes` is the most that any search held.
pub data Effort { poses: Int = 0, routes: Int = 0, bytes: Int = 0 }

pub data Result { verdict: Verdict, effort: Effort }

pub fn park(yard: Yard, budget: Size) -> Result {
  claim if result.verdict is :parked(run) { trial.is_accepted(yard, run.ticks) }
  claim result.effort.bytes <= budget

  var effort = Effort {}
  if yard.is_parked(yard.start) { return Result { verdict: try_route(yard, []), effort } }

  if not yard.is_clear(yard.target()) { return Result { verdict: :no_room_in_bay, effort } }

  var verdict = Verdict.no_route_found
  for detail in Detail.all {
    latest = search_once(yard, detail, budget, edit effort)
    if latest is :parked(_) | :out_of_memory { return Result { verdict: latest, effort } }
    if latest is :not_drivable(_) { verdict = latest }
  }

  Result { verdict, effort }
}

fn search_once(yard: Yard, detail: Detail, budget: Size, edit effort: Effort) -> Verdict {
  var search = Search(yard, detail, budget) else return :out_of_memory
  effort.bytes = max(effort.bytes, search.bytes())

  var verdict = Verdict.no_route_found
  for _ in 0..trials_per_search {
    match search.advance() {
      :met(start, bay) => verdict = try_route(yard, search.route(start, bay))
      :no_moves_left => break
      :out_of_memory => {
        verdict = :out_of_memory
        break
      }
    }

    effort.routes += 1
    if verdict is :parked(_) { break }
  }

  effort.poses += search.pose_count()
  verdict
}

fn try_route(yard: Yard, route: [Leg]) -> Verdict {
  run = trial.drive(yard, route) catch rejection { return :not_drivable(rejection) }
  :parked(run)
}
