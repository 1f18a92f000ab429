// The proof that no coupling moves much faster than the tractor, which limits a hitch's swing.
part of rig

// The most that a coupling can sway, when its unit's front end goes this far to the left.
spec fn most_sway(left: Int) -> Int { left.abs() * 5001 / 10_000 }

spec fn square(value: Int) -> Int { value * value }

// Returns true if no coupling on this unit goes more than about 1.12 mm. That's the root of 1 plus
// a half squared, and each trailer adds a little for rounding.
spec fn is_slow(travel: Int, left: Int, unit: Int) -> Bool {
  square(travel * one) + square(most_sway(left)) <= (1_251_000 + 7000 * unit) * one * one
}

proof fn tractor_is_slow(distance: Int, steering_slope: Ratio) {
  require distance.abs() <= mm
  claim is_slow(distance, distance * steering_slope, 0)
}

proof fn sway_is_small(left: Int, length: Length, coupling: Int) {
  require coupling.abs() <= length.ceil_div(2)
  claim sway_of(turn_over(left, length), coupling).abs() <= most_sway(left)

  spec turn = turn_over(left, length)
  prove turn.abs() * length * one <= left.abs() * radian
}

// A trailer only sees its hitch's move from another side, so the move is no longer than it was.
proof fn trailer_is_slow(pull: Pull, left: Int, hitch: Int, unit: Int) {
  require 0 <= unit < max_trailers, is_slow(pull.travel, left, unit)
  require pull.sway.abs() <= most_sway(left), hitch + 90 * degree <= Int.max_value()
  claim pull.across(hitch).abs() <= 1134 * one
  claim is_slow(divide_rounded(pull.along(hitch), one), pull.across(hitch), unit + 1)

  spec (ahead, sway) = (pull.travel * one, pull.sway)
  spec (sine, cosine) = (Int(units.sin(hitch)), Int(units.cos(hitch)))
  spec bound = (1_251_000 + 7000 * unit) * one * one
  units.sines_stay_near_the_circle(hitch)
  turning_keeps_length(ahead, sway, sine, cosine, bound)
  spec (exact_along, exact_across) = (ahead * cosine + sway * sine, ahead * sine - sway * cosine)

  // Neither part is longer than the whole move.
  square_is_positive(exact_along)
  square_is_positive(exact_across)

  spec (travel, across) = (divide_rounded(pull.along(hitch), one), pull.across(hitch))
  rounding_adds_little(exact_along, travel * one * one, one * one / 2 + one)
  rounding_adds_little(exact_across, across * one, one)
  units.square_is_bounded(most_sway(across), across.abs())
}

proof fn turning_keeps_length(x: Int, y: Int, sine: Int, cosine: Int, bound: Int) {
  require square(x) + square(y) <= bound, square(sine) + square(cosine) <= units.max_square_sum
  claim square(x * cosine + y * sine) + square(x * sine - y * cosine)
    <= bound * units.max_square_sum

  prove square(x * cosine + y * sine) + square(x * sine - y * cosine)
    == (square(x) + square(y)) * (square(sine) + square(cosine))
}

proof fn rounding_adds_little(exact: Int, rounded: Int, error: Int) {
  require square(exact) <= square(1134 * one * one), (rounded - exact).abs() <= error <= one * one
  claim exact.abs() <= 1134 * one * one
  claim square(rounded) <= square(exact) + 2269 * one * one * error

  units.square_is_bounded(rounded, exact.abs() + error)
}

proof fn square_is_positive(value: Int) { claim square(value) >= 0 }
