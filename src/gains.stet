// Works out how hard to steer against each error, by placing the poles of the rig's linear model.
//
// Near a straight line, each quantity in the chain follows from the one behind it and that one's
// rate of change: the last axle's sideways error gives its heading, that gives the last hitch, and
// so on up to the steering. So each is a polynomial in s, the derivative by distance, and each has
// one more term than the last. A coupling that's M behind its axle also multiplies all that's
// behind its hitch by 1 + M s. The gains are the mix of them that makes the errors die away.
import ./array
import ./rig { Hitches, Rig, max_trailers }
import ./units { radian }

// How far an axle is to the left of where it should be, and how far each angle is out.
pub data Errors { sideways: Int = 0, heading: Int = 0, hitches: Hitches = [0; max_trailers] }

pub type Gains { sideways: F64 = 0.0, heading: F64 = 0.0, hitches: [F64; max_trailers] }

// The coefficients of 1, s, s squared and so on.
type Polynomial = [F64; max_trailers + 3]

// Returns the angle to add to the planned steering, which the caller has to keep within the lock.
pub fn Gains.correction(self, errors: Errors) -> Int {
  var sum = @sideways * F64(errors.sideways) * F64(radian) + @heading * F64(errors.heading)
  for i, gain in @hitches { sum += gain * F64(errors.hitches[i]) }
  (-sum).to_int_clamped(-units.full_turn, units.full_turn)
}

// Going forward, the trailers look after themselves, so the errors are the tractor's.
pub fn for_driving_forward(rig: Rig) -> Gains {
  wheelbase = F64(rig.lengths[0])
  Gains { sideways: 1.0 / wheelbase, heading: 2.0, hitches: [0.0; max_trailers] }
}

// In reverse, the errors are the last trailer's. They fade over a few trailer lengths.
pub fn for_reversing(rig: Rig) -> Gains {
  rate = 0.7 / F64(rig.mean_length())
  count = rig.trailer_count()
  var sideways = constant(1.0)
  for coupling in rig.couplings { sideways = times(sideways, 1.0, F64(coupling)) }
  heading = times(sideways, 0.0, -1.0)

  chain = Chain(rig, times(times(constant(1.0), 0.0, 1.0), 0.0, span(rig, count)))
  wanted = with_hitch_poles(rig, times(times(constant(1.0), rate, 1.0), rate, 1.0), haste: 1.0)
  found = place_poles(chain.steering, chain.hitches + [heading, sideways], wanted)
  Gains { sideways: found[count + 1], heading: found[count], hitches: for_hitches(found[..count]) }
}

// These only hold the hitches at chosen angles in reverse, wherever that takes the rig.
pub fn for_holding_a_bend(rig: Rig) -> Gains {
  // To straighten the last of five trailers, the others swing so far that the linear model is well
  // out. It takes firmer steering to be sure of bringing them back.
  haste = if rig.trailer_count() < 5 { 1.0 } else { 1.1 }
  chain = Chain(rig, constant(1.0))
  found = place_poles(chain.steering, chain.hitches, with_hitch_poles(rig, constant(1.0), haste))
  Gains { hitches: for_hitches(found) }
}

fn for_hitches(gains: [F64]) -> [F64; max_trailers] {
  array.filled_by(i => if i < gains.size { gains[i] } else { 0.0 })
}

// Returns the distance from a unit's axle to the one in front, when the rig is straight.
fn span(rig: Rig, unit: Int) -> F64 {
  F64(rig.lengths[unit] + if unit == 0 { 0 } else { rig.couplings[unit - 1] })
}

data Chain { steering: Polynomial, hitches: List<Polynomial> }

// `last_hitch` leaves out the couplings' factors, which are put in here.
fn Chain.new(rig: Rig, last_hitch: Polynomial) -> Chain {
  count = rig.trailer_count()
  var hitches = List.filled(count, last_hitch), steering = last_hitch
  for i in reverse 0..count {
    (ahead, behind) = (span(rig, i), span(rig, i + 1))
    hitches[i] = steering
    steering = times(steering, ahead / behind, -ahead * (F64(rig.lengths[i + 1]) / behind))
    for edit later in hitches[i + 1..] { later = times(later, 1.0, F64(rig.couplings[i])) }
  }

  Chain { steering, hitches }
}

// A trailer of length L folds at a rate of 1/L. Making it straighten at that same rate takes the
// least steering, and `haste` multiplies that rate.
fn with_hitch_poles(rig: Rig, other_poles: Polynomial, haste: F64) -> Polynomial {
  var poles = other_poles
  for length in reverse rig.lengths[1..] { poles = times(poles, haste / F64(length), 1.0) }
  poles
}

// Returns a gain for each error, such that adding them to the steering gives the wanted poles.
// That's one equation for each power of s, and they're solved by Gauss-Jordan elimination.
//
// There's no answer if a coupling is ahead of its axle by just the length of a later trailer. The
// gains are then wild or not numbers, and the routes that use them are rejected.
fn place_poles(steering: Polynomial, errors: [Polynomial], wanted: Polynomial) -> List<F64> {
  top = errors.size

  // Each row has the errors' terms for one power, and then what they have to add up to.
  var rows = List.filled_by(top, power => {
    errors.map(error => error[power]) + [wanted[power] * steering[top] - steering[power]]
  })

  var solved = List.filled(top, 0), unsolved = List.filled_by(top, i => i)
  for power in reverse 0..top {
    row = copy rows[power]
    unsolved.sort_by(error => row[error].abs())
    error = unsolved.pop() else panic("there are more equations than errors")
    solved[error] = power
    for other in 0..top {
      factor = rows[other][error]
      for i, term in row {
        share = term / row[error]
        rows[other][i] = if other == power { share } else { rows[other][i] - factor * share }
      }
    }
  }

  solved.map(power => rows[power][top])
}

fn constant(value: F64) -> Polynomial {
  array.filled_by(power => if power == 0 { value } else { 0.0 })
}

// Multiplies by a + b s.
fn times(terms: Polynomial, a: F64, b: F64) -> Polynomial {
  array.filled_by(power => a * terms[power] + if power == 0 { 0.0 } else { b * terms[power - 1] })
}
