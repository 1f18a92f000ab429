// Drives a route, from the sensors' readings alone.
import ./array
import ./estimate { Estimate }
import ./gains { Errors, Gains }
import ./hardware { Command, Parts, Readings, Speed }
import ./rig { Rig, further_swings_more, sharpest, swing_over }
import ./route { Leg }
import ./units { Direction, Point, degree, mm, mm_per_second, one, scale }

// The rig slows down while the servo is behind, and waits for it if it's this far behind.
const max_servo_lag = 10 * degree

// Over the last stretch of a leg, the rig slows to a crawl.
const braking_distance = 40 * mm

// Slip leaves the estimate ahead of the rig, and the camera only pulls it back a little each tick.
// So however fast the motor is, the very end of a route is taken at no more than this.
const creeping_distance = 4 * mm
const creeping_speed = 10 * mm_per_second

pub type Status = driving | arrived | stopped_by_hitch

pub type Autopilot {
  pub readonly rig: Rig,
  pub readonly parts: Parts,
  route: [Leg],
  forward_gains: Gains,
  reverse_gains: Gains,
  estimate: Estimate,
  leg: Size = 0,
  waypoint: Size = 0,  // the last one that was passed
  steering: Int = 0,   // as it was last commanded
  pub readonly status: Status = :driving,
}

pub fn Autopilot.new(rig: Rig, parts: Parts, route: [Leg], readings: Readings) -> Autopilot {
  Autopilot {
    rig,
    parts,
    route,
    forward_gains: gains.for_driving_forward(rig),
    reverse_gains: gains.for_reversing(rig),
    estimate: Estimate(parts, readings),
  }
}

// Returns how far every hitch can swing in one tick, and still not read as its limit. A hitch can
// be half a step past its reading, then swing, and then be read as half a step further again.
fn room_to_swing(parts: Parts, readings: Readings) -> Int {
  claim every hitch in readings.hitches {
    hitch.abs() + parts.sensor_step + result < parts.hitch_limit
  }

  parts.hitch_limit - 1 - parts.sensor_step - sharpest(readings.hitches)
}

// Decides what to do for the next tick.
pub fn Autopilot.command(edit self, readings: Readings) -> Command {
  claim if result.speed < 0 {
    every hitch in readings.hitches {
      hitch.abs() + @parts.sensor_step + @rig.max_swing() < @parts.hitch_limit
        and hitch.abs() + @parts.sensor_step + swing_over(@rig, result.speed) < @parts.hitch_limit
    }
  }

  // Once it has stopped, it stays stopped.
  claim if old @status != :driving { @status == old @status }
  claim if @status != :driving { result.speed == 0 }

  @estimate.update(@rig, @parts, @steering, readings)
  speed = if @status == :driving { @follow_route() } else { 0 }
  if speed >= 0 { return Command { speed, steering: @steering } }

  room = room_to_swing(@parts, readings)
  if room < @rig.max_swing() {
    @status = :stopped_by_hitch
    return Command { speed: 0, steering: @steering }
  }

  // That's room to go at least a millimeter, so only a fast motor is ever held back.
  most = @rig.travel_within(room)
  proof further_swings_more(@rig, max(speed, -most), most)
  Command { speed: max(speed, -most), steering: @steering }
}

// Sets the steering, and returns the speed.
fn Autopilot.follow_route(edit self) -> Speed {
  leg = @route.get(@leg) else {
    @status = :arrived
    return 0
  }

  var fix = @locate(leg)
  while fix.progress >= one {
    @waypoint += 1
    if @waypoint == leg.waypoints.size - 1 {
      @leg += 1
      @waypoint = 0
      return 0
    }

    fix = @locate(leg)
  }

  gains = if leg.gear == :forward { @forward_gains } else { @reverse_gains }
  planned = leg.waypoints[@waypoint].steering
  wanted = (planned + gains.correction(fix.errors)).clamp(-@parts.lock, @parts.lock)
  @steering = wanted - @estimate.trim

  lag = min((wanted - @estimate.steering).abs(), max_servo_lag)
  left = scale(fix.spacing, (leg.waypoints.size - 1 - @waypoint) * one - fix.progress)
  (top_speed, crawl) = (@parts.top_speed, @parts.top_speed / 10)
  var cruise = (top_speed * left / braking_distance).clamp(crawl, top_speed)
  if @leg == @route.size - 1 and left < creeping_distance { cruise = min(cruise, creeping_speed) }
  leg.gear.sign * cruise * (max_servo_lag - lag) / max_servo_lag
}

// `progress` goes from 0 at the last waypoint to `one` at the next, which is `spacing` away.
data Fix { progress: Int, spacing: Int, errors: Errors }

// Compares the estimate with the nearest pose between two waypoints, at the axle that leads the
// way.
fn Autopilot.locate(self, leg: Leg) -> Fix {
  (from, to) = (leg.waypoints[@waypoint].pose, leg.waypoints[@waypoint + 1].pose)
  unit = if leg.gear == :forward { 0 } else { @rig.trailer_count() }
  (passed, next) = (@rig.axles(from)[unit], @rig.axles(to)[unit])
  actual = @rig.axles(@estimate.pose)[unit]

  to_go = leg.gear.sign * next.at.beyond(actual.at, next.facing)
  spacing = next.at.distance_to(passed.at)
  progress = if to_go <= 0 {
    one
  } else if to_go >= spacing {
    0
  } else {
    one - to_go * one / spacing
  }

  at = Point { x: mix(passed.at.x, next.at.x, progress), y: mix(passed.at.y, next.at.y, progress) }
  heading = passed.heading + scale(units.shortest(next.heading - passed.heading), progress)
  errors = Errors {
    sideways: actual.at.beyond(at, Direction.of(heading).left()),
    heading: units.shortest(actual.heading - heading),
    hitches: array.filled_by(i => {
      @estimate.pose.hitches[i] - mix(from.hitches[i], to.hitches[i], progress)
    }),
  }

  Fix { progress, spacing, errors }
}

fn mix(from: Int, to: Int, progress: Int) -> Int { from + scale(to - from, progress) }
