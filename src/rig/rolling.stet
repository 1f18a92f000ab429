// How a rig rolls.
part of rig

// Returns the tangent of a steering angle, which is what sets the tractor's curve.
pub fn slope(steering: Int) -> Ratio {
  require steering.abs() <= 45 * degree

  units.sin(steering) * one / units.cos(steering)
}

// Rolls the tractor a short distance, which is negative in reverse. No wheel slides sideways.
pub fn Rig.roll(self, edit pose: Pose, steering_slope: Ratio, distance: Int) {
  claim if distance.abs() <= max_speed { is_small_step(self, old pose, pose, distance) }
  claim if distance == 0 { pose == old pose }

  spec (is_short, most_swing) = (distance.abs() <= max_speed, swing_over(self, distance))
  proof if is_short { tractor_is_gentle(self, steering_slope, distance) }

  var ahead = @tractor_motion(steering_slope, distance)
  pose.at = pose.at.moved(Direction.of(pose.heading + ahead.turn / 2), distance)
  pose.heading += ahead.turn
  for i in 0..@trailer_count() {
    invariant if is_short { is_gentle(self, i, ahead, distance) }
    invariant if is_short {
      every j in 0..i { (pose.hitches[j] - old pose.hitches[j]).abs() <= most_swing }
    }

    invariant if distance == 0 { ahead.travel == 0 and ahead.turn == 0 and pose == old pose }

    // Using the angle at the middle of the step lets the planner take long steps.
    (pull, hitch, length) = (@pull_of(i, ahead), pose.hitches[i], @lengths[i + 1])
    halfway = hitch + (ahead.turn - turn_over(pull.across(hitch), length)) / 2
    trailer = pull.trailer_motion(halfway, length)
    pose.hitches[i] = hitch + ahead.turn - trailer.turn

    proof if is_short { trailer_is_gentle(self, i, ahead, halfway, distance) }
    ahead = trailer
  }
}

// Returns the pose that `roll` leaves, for claims and tests to name.
pub fn Rig.rolled(self, pose: Pose, steering_slope: Ratio, distance: Int) -> Pose {
  var rolled = copy pose
  @roll(edit rolled, steering_slope, distance)
  rolled
}

// How a unit moves in one step. Its axle goes `travel` ahead, and its front end goes `left / one`
// to the left, which turns it through `turn`.
pub data Motion { travel: Int, left: Int, turn: Int }

pub inline fn Rig.tractor_motion(self, steering_slope: Ratio, distance: Int) -> Motion {
  left = distance * steering_slope
  Motion { travel: distance, left, turn: turn_over(left, @lengths[0]) }
}

// How far a hitch moves in one step, as the unit in front sees it. `sway` is to the right, and is
// times `one`, since it's often under a micrometer. Its tests for 0 are only there for speed.
data Pull { travel: Int, sway: Int }

inline fn Rig.pull_of(self, unit: Int, motion: Motion) -> Pull {
  Pull { travel: motion.travel, sway: sway_of(motion.turn, @couplings[unit]) }
}

// A turn swings a hitch that's off the axle to one side.
inline fn sway_of(turn: Int, coupling: Int) -> Int {
  if coupling == 0 { 0 } else { turn * coupling * one / radian }
}

// Returns how a trailer moves when it's pulled like this, with its hitch at the given angle.
inline fn Pull.trailer_motion(self, hitch: Int, length: Length) -> Motion {
  left = @across(hitch)
  Motion { travel: divide_rounded(@along(hitch), one), left, turn: turn_over(left, length) }
}

// These are the same move as the trailer sees it, ahead and to the left. Both are times `one`.
inline fn Pull.along(self, hitch: Int) -> Int {
  @travel * units.cos(hitch) + if @sway == 0 { 0 } else { @sway * units.sin(hitch) / one }
}

inline fn Pull.across(self, hitch: Int) -> Int {
  @travel * units.sin(hitch) - if @sway == 0 { 0 } else { @sway * units.cos(hitch) / one }
}

// Returns the angle that a unit turns through, when its front end goes `left / one` to the left.
inline fn turn_over(left: Int, length: Length) -> Int { left * radian / one / length }
