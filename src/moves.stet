// The short driving moves that the search strings together.
import ./array
import ./gains { Errors, Gains }
import ./hardware { Parts }
import ./rig { Hitches, Pose, Rig, max_trailers, sharpest, slope }
import ./route { Gear, Waypoint }
import ./units { full_turn, nearest, radian }

pub const steps_per_move = 8

// A move turns right if it's negative, and left if it's positive.
pub const sharpest_turn = 2
pub type Turn = i8 where -sharpest_turn <= it <= sharpest_turn

pub data Move { gear: Gear, turn: Turn }

pub const straight_ahead = Move { gear: :forward, turn: 0 }

// Where a move starts, and where it is after each step.
pub type Waypoints = [Waypoint; steps_per_move + 1]

// The steering and hitch angles of a rig that's going round a steady circle.
data Bend { steering: Int, hitches: Hitches }

pub type Moves {
  rig: Rig,
  step: Int,
  max_steering: Int,
  forward_steering: Int,  // for the sharpest turn
  max_hitch: Int,
  hitch_limit: Int,
  bends: [Bend; 2 * sharpest_turn + 1],
  gains: Gains,
}

// Plans keep some steering and some hitch angle in hand, for the autopilot's corrections.
pub fn Moves.new(rig: Rig, parts: Parts, length: Int) -> Moves {
  max_steering = parts.lock * 7 / 10
  max_hitch = (parts.hitch_limit - parts.sensor_step - rig.max_swing()) * 8 / 10

  var curvature = 1.0 / F64(rig.lengths[rig.trailer_count()])
  while not has_circle(rig, curvature)
      or not bend_for(rig, curvature).is_within(max_steering * 9 / 10, max_hitch * 9 / 10) {
    curvature *= 0.95
  }

  Moves {
    rig,
    step: length / steps_per_move,
    max_steering,
    // If the hitches allow little, even one move at the full angle would be too much.
    forward_steering: min(max_steering, 2 * bend_for(rig, curvature).steering),
    max_hitch,
    hitch_limit: parts.hitch_limit,
    bends: array.filled_by(
      i => bend_for(rig, curvature * F64(i - sharpest_turn) / F64(sharpest_turn))
    ),
    gains: gains.for_holding_a_bend(rig),
  }
}

// Returns how many of the sharpest forward moves it would take to turn the tractor right round.
pub fn Moves.per_circle(self) -> Int {
  turn_per_step = @rig.tractor_motion(slope(@forward_steering), @step).turn
  full_turn.ceil_div(turn_per_step * steps_per_move)
}

// A long coupling can't follow a circle so tight that its hitch would be nearer the center than to
// its own axle.
fn has_circle(rig: Rig, last_curvature: F64) -> Bool {
  var radius_squared = last_curvature.powi(-2)
  for i in reverse 0..rig.trailer_count() {
    radius_squared += F64(rig.lengths[i + 1]).powi(2) - F64(rig.couplings[i]).powi(2)
    if radius_squared < 1.0 { return false }
  }

  true
}

// The curvature is the last axle's. Each trailer is one side of a right triangle with the center,
// and so is each coupling's offset.
fn bend_for(rig: Rig, last_curvature: F64) -> Bend {
  var curvature = last_curvature, hitches = [0; max_trailers]
  for i in reverse 0..rig.trailer_count() {
    angle = (F64(rig.lengths[i + 1]) * curvature).atan()
    curvature *= angle.cos()
    offset_angle = (F64(rig.couplings[i]) * curvature).asin()
    curvature /= offset_angle.cos()
    hitches[i] = nearest((angle + offset_angle) * F64(radian))
  }

  Bend { steering: nearest((F64(rig.lengths[0]) * curvature).atan() * F64(radian)), hitches }
}

fn Bend.is_within(self, steering: Int, hitch: Int) -> Bool {
  @steering.abs() <= steering and sharpest(@hitches) <= hitch
}

// Returns none if the move would bend a hitch further than plans may. A rig that's already past
// that may still move, as long as it gets no worse.
pub fn Moves.waypoints(self, from: Pose, move: Move) -> Waypoints? {
  @waypoints_within(from, move, max(@max_hitch, sharpest(from.hitches)))
}

// Goes straight ahead, and only returns none if a hitch would pass its real limit. As a bent rig
// pulls away, each bend passes back down the trailers, and can grow before it fades. That takes no
// correcting, so it needs no angle in hand.
pub fn Moves.pull_away(self, from: Pose) -> Waypoints? {
  @waypoints_within(from, straight_ahead, @hitch_limit)
}

fn Moves.waypoints_within(self, from: Pose, move: Move, max_hitch: Int) -> Waypoints? {
  var waypoints = [Waypoint { pose: from, steering: 0 }; steps_per_move + 1], pose = copy from
  for step in 0..steps_per_move {
    steering = @steering(pose, move)
    waypoints[step].steering = steering
    @rig.roll(edit pose, slope(steering), move.gear.sign * @step)
    if sharpest(pose.hitches) > max_hitch { return none }
    waypoints[step + 1].pose = pose
  }

  waypoints
}

// Holding the wheel still in reverse would fold the rig, so a backward move steers toward a bend.
fn Moves.steering(self, pose: Pose, move: Move) -> Int {
  if move.gear == :forward { return @forward_steering * move.turn / sharpest_turn }
  bend = @bends[move.turn + sharpest_turn]
  errors = Errors { hitches: array.filled_by(i => pose.hitches[i] - bend.hitches[i]) }
  (bend.steering + @gains.correction(errors)).clamp(-@max_steering, @max_steering)
}
