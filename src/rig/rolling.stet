// How a rig rolls.
part of rig

// Returns the tangent of a steering angle, which is what sets the tractor's curve.
pub fn slope(steering: Int) -> Ratio {
  require steering.abs() <= 45 * degree

  units.sin(steering) * one / units.cos(steering)
}

// Rolls the tractor a short distance, which is negative in reverse. No wheel slides sideways.
pub fn Rig.roll(self, edit pose: Pose, steering_slope: Ratio, distance: Int) {
  claim if distance.abs() <= max_step { is_small_step(self, old pose, pose, distance) }
  claim if distance == 0 { pose == old pose }

  var turn = turn_over(distance * steering_slope, @lengths[0]), travel = distance
  pose.at = pose.at.moved(Direction.of(pose.heading + turn / 2), distance)
  pose.heading += turn
  spec var left = distance * steering_slope
  spec (is_short, reach) = (distance.abs() <= max_step, max(distance.abs(), mm))
  proof tractor_is_slow(distance, steering_slope, reach)
  proof turn_is_small(left, @lengths[0], min_length, distance.abs())
  prove (pose.at.x - (old pose).at.x).abs() <= distance.abs()
    and (pose.at.y - (old pose).at.y).abs() <= distance.abs()
  for i in 0..@trailer_count() {
    invariant turn == turn_over(left, @lengths[i])
    invariant if is_short {
      is_slow(travel, left, i, reach) and 1000 * left.abs() <= 1134 * one * reach
    }

    invariant if is_short and @max_swing() == 3 * degree {
      travel.abs() <= reach and left.abs() <= reach * one
    }

    invariant if is_short {
      every j in 0..i {
        (pose.hitches[j] - old pose.hitches[j]).abs() <= swing_over(self, distance)
      }
    }

    invariant if distance == 0 { travel == 0 and turn == 0 and pose == old pose }

    pull = Pull { travel, sway: sway_of(turn, @couplings[i]) }

    // Using the angle at the middle of the step lets the planner take long steps.
    (hitch, length) = (pose.hitches[i], @lengths[i + 1])
    halfway = hitch + (turn - turn_over(pull.across(hitch), length)) / 2
    trailer_turn = turn_over(pull.across(halfway), length)
    pose.hitches[i] = hitch + turn - trailer_turn
    turn = trailer_turn
    travel = divide_rounded(pull.along(halfway), one)

    proof if is_short and pull.sway == 0 and pull.travel.abs() <= reach {
      no_sway_is_no_faster(pull, halfway, reach)
    }

    proof if is_short {
      sway_is_small(left, @lengths[i], @couplings[i])
      trailer_is_slow(pull, left, halfway, i, reach)
      swing_is_small(self, i, left, pull.across(halfway), distance)
    }

    spec left = pull.across(halfway)
  }
}

// How far a hitch moves in one step, as the unit in front sees it. `sway` is to the right, and is
// times `one`, since it's often under a micrometer. Its tests for 0 are only there for speed.
data Pull { travel: Int, sway: Int }

// A turn swings a hitch that's off the axle to one side.
inline fn sway_of(turn: Int, coupling: Int) -> Int {
  if coupling == 0 { 0 } else { turn * coupling * one / radian }
}

// These are the same move as the trailer sees it, ahead and to the left. Both are times `one`.
inline fn Pull.along(self, hitch: Int) -> Int {
  @travel * units.cos(hitch) + if @sway == 0 { 0 } else { @sway * units.sin(hitch) / one }
}

inline fn Pull.across(self, hitch: Int) -> Int {
  @travel * units.sin(hitch) - if @sway == 0 { 0 } else { @sway * units.cos(hitch) / one }
}

// Returns the pose that `roll` leaves, for claims to name.
pub fn Rig.rolled(self, pose: Pose, steering_slope: Ratio, distance: Int) -> Pose {
  var rolled = copy pose
  @roll(edit rolled, steering_slope, distance)
  rolled
}

// Returns the angle that a unit turns through, when its front end goes `left / one` to the left.
inline fn turn_over(left: Int, length: Length) -> Int { left * radian / one / length }
