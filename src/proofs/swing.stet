// The proof that no coupling moves much faster than the tractor, which limits a hitch's swing.
part of rig

// Returns true if this unit moves not much faster than the tractor, which rolls `distance`. If
// every coupling is on its axle, it moves no faster at all.
spec fn is_gentle(rig: Rig, unit: Int, motion: Motion, distance: Int) -> Bool {
  reach = max(distance.abs(), mm)
  motion.turn == turn_over(motion.left, rig.lengths[unit])
    and is_slow(motion.travel, motion.left, unit, reach)
    and 1000 * motion.left.abs() <= 1134 * one * reach
    and if is_coupled_on_axles(rig) {
      motion.travel.abs() <= reach and motion.left.abs() <= reach * one
    }
}

proof fn tractor_is_gentle(rig: Rig, steering_slope: Ratio, distance: Int) {
  require distance.abs() <= max_speed

  spec motion = rig.tractor_motion(steering_slope, distance)
  claim is_gentle(rig, 0, motion, distance)
  claim motion.turn.abs() * mm <= 3 * degree / 2 * distance.abs()

  tractor_is_slow(distance, steering_slope, max(distance.abs(), mm))
}

// A gentle unit's trailer is gentle too, so the hitch between them swings little.
proof fn trailer_is_gentle(rig: Rig, unit: Int, ahead: Motion, hitch: Int, distance: Int) {
  require 0 <= unit < rig.lengths.size - 1, hitch + 90 * degree <= Int.max_value()
  require distance.abs() <= max_speed, is_gentle(rig, unit, ahead, distance)

  spec pull = rig.pull_of(unit, ahead)
  spec trailer = pull.trailer_motion(hitch, rig.lengths[unit + 1])
  claim is_gentle(rig, unit + 1, trailer, distance)
  claim (ahead.turn - trailer.turn).abs() <= swing_over(rig, distance)

  spec reach = max(distance.abs(), mm)
  if is_coupled_on_axles(rig) { no_sway_is_no_faster(pull, hitch, reach) }
  sway_is_small(ahead.left, rig.lengths[unit], rig.couplings[unit])
  trailer_is_slow(pull, ahead.left, hitch, unit, reach)
  swing_is_small(rig, unit, ahead.left, trailer.left, distance)
}

// The most that a coupling can sway, when its unit's front end goes this far to the left.
spec fn most_sway(left: Int) -> Int { left.abs() * 5001 / 10_000 }

spec fn square(value: Int) -> Int { value * value }

// Returns true if no coupling on this unit goes more than about 1.12 times `reach`. That's the root
// of 1 plus a half squared, and each trailer adds a little for rounding.
spec fn is_slow(travel: Int, left: Int, unit: Int, reach: Int) -> Bool {
  1000 * (square(travel * one) + square(most_sway(left))) <= (1251 + 7 * unit) * square(reach * one)
}

proof fn tractor_is_slow(distance: Int, steering_slope: Ratio, reach: Int) {
  require distance.abs() <= reach
  claim (distance * steering_slope).abs() <= distance.abs() * one
  claim is_slow(distance, distance * steering_slope, 0, reach)

  units.square_is_bounded(distance * one, reach * one)
}

// A unit turns by 57.3 degrees times its front's move over its length. These bounds are for the
// shortest unit, and are half of `max_swing` when that's 40 mm long and `reach` is a millimeter.
proof fn turn_is_small(left: Int, length: Length, shortest: Length, reach: Int) {
  require shortest <= length
  claim if left.abs() <= reach * one {
    turn_over(left, length).abs() * shortest <= 60 * degree * reach
  }

  claim if 1000 * left.abs() <= 1134 * one * reach {
    turn_over(left, length).abs() * shortest <= 65 * degree * reach
  }
}

// A hitch swings by the difference between the turns of the units on each side of it.
proof fn swing_is_small(rig: Rig, hitch: Int, left: Int, next_left: Int, distance: Int) {
  require 0 <= hitch < rig.lengths.size - 1

  spec (reach, most) = (max(distance.abs(), mm), max(left.abs(), next_left.abs()))

  require 1000 * most <= 1134 * one * reach, not is_coupled_on_axles(rig) or most <= reach * one

  spec swing = turn_over(left, rig.lengths[hitch]) - turn_over(next_left, rig.lengths[hitch + 1])
  claim swing.abs() <= swing_over(rig, distance)

  spec shortest = rig.shortest_length()
  turn_is_small(left, rig.lengths[hitch], shortest, reach)
  turn_is_small(next_left, rig.lengths[hitch + 1], shortest, reach)
  prove swing.abs() * shortest <= rig.max_swing() * min_length / mm * reach
}

proof fn sway_is_small(left: Int, length: Length, coupling: Int) {
  require coupling.abs() <= length.ceil_div(2)
  claim sway_of(turn_over(left, length), coupling).abs() <= most_sway(left)
}

// A trailer only sees its hitch's move from another side, so the move is no longer than it was.
proof fn trailer_is_slow(pull: Pull, left: Int, hitch: Int, unit: Int, reach: Int) {
  require 0 <= unit < max_trailers,
    mm <= reach <= max_speed,
    is_slow(pull.travel, left, unit, reach)
  require pull.sway.abs() <= most_sway(left), hitch + 90 * degree <= Int.max_value()
  claim 1000 * pull.across(hitch).abs() <= 1134 * one * reach
  claim is_slow(divide_rounded(pull.along(hitch), one), pull.across(hitch), unit + 1, reach)

  spec (ahead, sway) = (pull.travel * one, pull.sway)
  spec (sine, cosine) = (Int(units.sin(hitch)), Int(units.cos(hitch)))
  spec bound = square(ahead) + square(sway)
  units.square_is_bounded(sway, most_sway(left))
  prove 1000 * bound <= 1279 * square(reach * one)
  units.sines_stay_near_the_circle(hitch)
  turning_keeps_length(ahead, sway, sine, cosine, bound)
  spec (exact_along, exact_across) = (ahead * cosine + sway * sine, ahead * sine - sway * cosine)

  // Neither part is longer than the whole move.
  square_is_positive(exact_along)
  square_is_positive(exact_across)

  spec (travel, across) = (divide_rounded(pull.along(hitch), one), pull.across(hitch))
  rounding_adds_little(exact_along, travel * one * one, one * one / 2 + one, reach)
  rounding_adds_little(exact_across, across * one, one, reach)
  units.square_is_bounded(most_sway(across), across.abs())
  prove is_slow(travel, across, unit + 1, reach)
}

proof fn no_sway_is_no_faster(pull: Pull, hitch: Int, reach: Int) {
  require pull.sway == 0,
    pull.travel.abs() <= reach <= max_speed,
    hitch + 90 * degree <= Int.max_value()
  claim pull.along(hitch).abs() <= reach * one and pull.across(hitch).abs() <= reach * one
}

proof fn turning_keeps_length(x: Int, y: Int, sine: Int, cosine: Int, bound: Int) {
  require square(x) + square(y) <= bound, square(sine) + square(cosine) <= units.max_square_sum
  claim square(x * cosine + y * sine) + square(x * sine - y * cosine)
    <= bound * units.max_square_sum

  prove square(x * cosine + y * sine) + square(x * sine - y * cosine)
    == (square(x) + square(y)) * (square(sine) + square(cosine))
}

proof fn rounding_adds_little(exact: Int, rounded: Int, error: Int, reach: Int) {
  require reach >= mm, square(10_000 * exact) <= square(11_335 * one * one * reach)
  require (rounded - exact).abs() <= error <= one * one
  claim 10_000 * exact.abs() <= 11_335 * one * one * reach
  claim 1_000_000 * square(rounded)
    <= 1_000_000 * square(exact) + 2269 * one * one * error * square(reach)

  units.square_is_bounded(rounded, exact.abs() + error)
}

proof fn square_is_positive(value: Int) { claim square(value) >= 0 }
