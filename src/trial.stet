// Has the autopilot drive a route on the simulated hardware, and judges every tick. A plan is only
// accepted here, so no mistake in the search or the steering can get an unsafe one through.
import ./autopilot { Autopilot }
import ./hardware { Parts, Truck, default_top_speed }
import ./rig
import ./route { Leg }
import ./units { ticks_per_second }
import ./yard { Yard }

// A run that passed. It has the truck's state at every tick, from the start.
pub data Run { ticks: List<Truck> } where ticks.size > 0

pub table Rejection | reason: Str {
  collided          | "the rig touched something"
  stopped_by_hitch  | "the autopilot stopped reversing, with a hitch near its limit"
  folded            | "a hitch reached its limit going forward"
  missed_the_bay    | "the rig stopped outside the bay's tolerance"
  stalled           | "the rig lost its way"
}

pub spec fn is_safe(yard: Yard, truck: Truck) -> Bool {
  yard.is_clear_at(truck.pose, 0)
    and every hitch in truck.pose.hitches { hitch.abs() < yard.parts.hitch_limit }
}

pub spec fn follows(yard: Yard, before: Truck, after: Truck) -> Bool {
  hardware.is_one_tick(yard.rig, yard.parts, yard.flaws, before, after)
    and rig.is_small_step(yard.rig, before.pose, after.pose, after.motor)
    and (after.motor != 0 or after.pose == before.pose)
}

// No tick is left out, and the rig doesn't get through an obstacle between two of them.
pub spec fn is_accepted(yard: Yard, ticks: [Truck]) -> Bool {
  ticks.size > 0
    and ticks[0] == Truck { pose: yard.start, steering: 0, motor: 0 }
    and every i in 1..ticks.size { follows(yard, ticks[i - 1], ticks[i]) }
    and every i in 1..ticks.size { yard.is_clear_between(ticks[i - 1].pose, ticks[i].pose) }
    and ticks[ticks.size - 1].motor == 0
    and yard.is_parked(ticks[ticks.size - 1].pose)
    and every truck in ticks { is_safe(yard, truck) }
}

pub fn drive(yard: Yard, route: [Leg]) -> Run {
  claim if succeeds { is_accepted(yard, result.ticks) }

  // So what's claimed of `tick` holds of every tick, even in a run that's rejected.
  claim never uses Truck.tick except [tick]
  claim before tick(given, _, _) { identical(given, yard) }

  var truck = Truck { pose: yard.start }, ticks = List<Truck>()
  var autopilot = Autopilot(yard.rig, yard.parts, route, truck.read(yard.parts))
  for _ in 0..tick_limit(yard.parts, route) {
    invariant if ticks.size > 0 { follows(yard, ticks[ticks.size - 1], truck) }

    if not yard.is_clear_at(truck.pose) { fail Rejection.collided }
    if ticks.last() is some(before) and not yard.is_clear_between(before.pose, truck.pose) {
      fail Rejection.collided
    }

    if truck.pose.hitches.any(hitch => hitch.abs() >= yard.parts.hitch_limit) {
      fail Rejection.folded
    }

    ticks.push(truck)
    if autopilot.status == :stopped_by_hitch { fail Rejection.stopped_by_hitch }
    if autopilot.status == :arrived and truck.motor == 0 {
      if not yard.is_parked(truck.pose) { fail Rejection.missed_the_bay }
      return Run { ticks }
    }

    tick(yard, edit truck, edit autopilot)
  }

  fail Rejection.stalled
}

// One tick of the clock: the sensors are read, the autopilot decides, and the motor and servo move.
fn tick(yard: Yard, edit truck: Truck, edit autopilot: Autopilot) {
  proved require autopilot.parts == yard.parts and autopilot.rig == yard.rig
  claim autopilot.parts == yard.parts and autopilot.rig == yard.rig
  claim follows(yard, old truck, truck)

  // The rig never goes faster than the yard's top speed, in either direction.
  claim truck.motor.abs() <= yard.parts.top_speed
  claim (truck.pose.at.x - (old truck).pose.at.x).abs() <= yard.parts.top_speed
  claim (truck.pose.at.y - (old truck).pose.at.y).abs() <= yard.parts.top_speed

  // The autopilot is given this tick's readings, and the yard's own hardware carries out its
  // answer.
  claim Truck.tick.calls.size == 1
  claim before Autopilot.command(_, readings) { readings == (old truck).read(yard.parts) }
  claim before Truck.tick(_, _, _, flaws, given) {
    flaws == yard.flaws and last Autopilot.command returned given
  }

  // Reversing never takes a hitch to its limit, either as it's measured or as it really is.
  claim if truck.motor < 0 {
    every i in 0..rig.max_trailers {
      hardware.read_hitch(truck.pose.hitches[i], yard.parts.sensor_step).abs()
          < yard.parts.hitch_limit
        and truck.pose.hitches[i].abs() < yard.parts.hitch_limit
    }
  }

  command = autopilot.command(truck.read(yard.parts))
  truck.tick(yard.rig, yard.parts, yard.flaws, command)
  proof if truck.motor < 0 {
    rig.further_swings_more(yard.rig, truck.motor, command.speed)
  }
}

// Allows a twentieth of the top speed, and half a minute in each leg to swing the slowest servo.
// A fast motor gets no less time than the default one, since the servo may be what sets the pace.
fn tick_limit(parts: Parts, route: [Leg]) -> Int {
  speed = min(parts.top_speed, default_top_speed)
  route.sum(leg => 20 * leg.length() / speed) + (route.size + 1) * 30 * ticks_per_second
}
