// Works out how hard to steer against each error, by placing the poles of the rig's linear model.
//
// Near a straight line, each quantity in the chain follows from the one behind it and that one's
// rate of change: the last axle's sideways error gives its heading, that gives the last hitch, and
// so on up to the steering. So each is a polynomial in s, the derivative by distance, and each has
// one more term than the last. The gains are the mix of them that makes the errors die away.
import ./array
import ./rig { Hitches, Rig, max_trailers }
import ./units { radian }

// How far an axle is to the left of where it should be, and how far each angle is out.
pub data Errors { sideways: Int = 0, heading: Int = 0, hitches: Hitches = [0; max_trailers] }

pub type Gains { sideways: F64 = 0.0, heading: F64 = 0.0, hitches: [F64; max_trailers] }

// The coefficients of 1, s, s squared and so on.
type Polynomial = [F64; max_trailers + 3]

// Returns the angle to add to the planned steering, which the caller has to keep within the lock.
pub fn Gains.correction(self, errors: Errors) -> Int {
  var sum = @sideways * F64(errors.sideways) * F64(radian) + @heading * F64(errors.heading)
  for i, gain in @hitches { sum += gain * F64(errors.hitches[i]) }
  (-sum).to_int_clamped(-units.full_turn, units.full_turn)
}

// Going forward, the trailers look after themselves, so the errors are the tractor's.
pub fn for_driving_forward(rig: Rig) -> Gains {
  wheelbase = F64(rig.lengths[0])
  Gains { sideways: 1.0 / wheelbase, heading: 2.0, hitches: [0.0; max_trailers] }
}

// In reverse, the errors are the last trailer's. They fade over a few trailer lengths.
pub fn for_reversing(rig: Rig) -> Gains {
  rate = 0.7 / F64(rig.mean_length())
  sideways = constant(1.0)
  heading = times(sideways, 0.0, -1.0)
  last_hitch = times(heading, 0.0, -F64(rig.lengths[rig.trailer_count()]))
  var rest =
    place_hitch_poles(rig, last_hitch, times(times(sideways, rate, 1.0), rate, 1.0), haste: 1.0)
  rest.gains.heading = -rest.low_terms[1]
  rest.gains.sideways = rest.low_terms[0]
  rest.gains
}

// These only hold the hitches at chosen angles in reverse, wherever that takes the rig.
pub fn for_holding_a_bend(rig: Rig) -> Gains {
  // To straighten the last of five trailers, the others swing so far that the linear model is well
  // out. It takes firmer steering to be sure of bringing them back.
  haste = if rig.trailer_count() < 5 { 1.0 } else { 1.1 }
  place_hitch_poles(rig, constant(1.0), constant(1.0), haste).gains
}

data Placement { gains: Gains, low_terms: Polynomial }

// A trailer of length L folds at a rate of 1/L. Making it straighten at that same rate takes the
// least steering, and `haste` multiplies that rate. Returns the hitches' gains, and the terms that
// are left for other gains to cancel.
fn place_hitch_poles(
  rig: Rig,
  last_hitch: Polynomial,
  other_poles: Polynomial,
  haste: F64,
) -> Placement {
  count = rig.trailer_count()
  var hitches = [last_hitch; max_trailers], steering = last_hitch, wanted = other_poles
  for i in reverse 0..count {
    (ahead, behind) = (F64(rig.lengths[i]), F64(rig.lengths[i + 1]))
    hitches[i] = steering
    steering = times(steering, ahead / behind, -ahead)
    wanted = times(wanted, haste / behind, 1.0)
  }

  top = steering.find_last_where(term => term != 0.0) else panic("the steering has no effect")
  var left = constant(0.0), gains = Gains { hitches: [0.0; max_trailers] }
  for power in 0..top {
    left[power] = wanted[power] * steering[top] - steering[power]
  }

  for i in 0..count {
    gains.hitches[i] = left[top - 1 - i] / hitches[i][top - 1 - i]
    for power in 0..top { left[power] -= gains.hitches[i] * hitches[i][power] }
  }

  Placement { gains, low_terms: left }
}

fn constant(value: F64) -> Polynomial {
  array.filled_by(power => if power == 0 { value } else { 0.0 })
}

// Multiplies by a + b s.
fn times(terms: Polynomial, a: F64, b: F64) -> Polynomial {
  array.filled_by(power => a * terms[power] + if power == 0 { 0.0 } else { b * terms[power - 1] })
}
