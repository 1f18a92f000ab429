// The autopilot's idea of where the rig is. The sensors are too coarse to steer by, so it runs its
// own model of the rig, and corrects the model's angles with a Kalman filter.
import ./array
import ./hardware { Parts, Readings, Speed }
import ./rig { Hitches, Pose, Rig, max_trailers, slope }
import ./units { Direction, degree, divide_rounded, mm, nearest, one }

// The filter's variables are the trim, the tractor's heading, and then the hitches.
const trim_index = 0
const heading_index = 1
const first_hitch = 2
const variable_count = first_hitch + max_trailers

// Each tick, the position moves this fraction of the way toward the camera's reading. A tick of
// more than a millimeter counts for more, or the faster the rig went, the more slip would go
// unnoticed.
const camera_smoothing = 16

// These are standard deviations in degrees. The drifts are for each millimeter that's driven.
const trim_doubt = 2.0
const camera_doubt = 0.3
const crossing_doubt = 0.1
const trim_drift = 0.001
const angle_drift = 0.003

// The covariance of the variables' errors, in square degrees.
type Matrix = [[F64; variable_count]; variable_count]

pub type Estimate {
  pub readonly pose: Pose,
  pub readonly trim: Int = 0,
  pub readonly steering: Int = 0,  // A hobby servo doesn't report its angle.
  last_hitches: Hitches,
  doubt: Matrix,
}

pub fn Estimate.new(parts: Parts, readings: Readings) -> Estimate {
  var doubt = [[0.0; variable_count]; variable_count]
  doubt[trim_index][trim_index] = trim_doubt.powi(2)
  doubt[heading_index][heading_index] = camera_doubt.powi(2)
  for i in first_hitch..variable_count { doubt[i][i] = step_variance(parts) }

  pose = Pose { at: readings.at, heading: readings.heading, hitches: readings.hitches }
  Estimate { pose, last_hitches: readings.hitches, doubt }
}

// The variance of an angle that could be anywhere within one of a sensor's steps.
fn step_variance(parts: Parts) -> F64 { (F64(parts.sensor_step) / F64(degree)).powi(2) / 12.0 }

// Accounts for one tick, in which the servo was sent `commanded`.
pub fn Estimate.update(edit self, rig: Rig, parts: Parts, commanded: Int, readings: Readings) {
  @steering = parts.turn_servo(@steering, commanded + @trim)

  // A rig that's standing still repeats its readings, which would be no new evidence.
  if readings.motor == 0 { return }

  // What the tires lost to slip shows up as the camera's lead or lag.
  facing = Direction.of(@pose.heading)
  lead = readings.at.beyond(@pose.at, facing) - readings.motor
  travel = readings.motor + smoothed(lead, readings.motor)
  rig.roll(edit @pose, slope(@steering), travel)
  @spread_doubt(rig, travel)

  drift = readings.at.beyond(@pose.at, facing.left())
  @pose.at = @pose.at.moved(facing.left(), smoothed(drift, readings.motor))

  millimeters = F64(readings.motor.abs()) / F64(mm)
  @observe(rig, heading_index, readings.heading - @pose.heading, camera_doubt.powi(2) / millimeters)
  for i in 0..rig.trailer_count() {
    @observe_hitch(rig, parts, i, readings.hitches[i], millimeters)
  }
}

fn smoothed(error: Int, motor: Speed) -> Int {
  divide_rounded(error * max(motor.abs(), mm), camera_smoothing * mm)
}

// A reading only says which step the hitch is in. But at the moment that it changes, the hitch is
// on the line between two steps, which is as good as a fine sensor.
fn Estimate.observe_hitch(
  edit self,
  rig: Rig,
  parts: Parts,
  i: Int,
  reading: Int,
  millimeters: F64,
) {
  last = replace(edit @last_hitches[i], reading)
  half_step = parts.sensor_step / 2
  believed = @pose.hitches[i]
  if reading != last {
    line = reading - (reading - last).sign() * half_step
    @observe(rig, first_hitch + i, line - believed, crossing_doubt.powi(2))
  } else if (reading - believed).abs() > half_step {
    inside = believed.clamp(reading - half_step, reading + half_step)
    @observe(rig, first_hitch + i, inside - believed, step_variance(parts) / millimeters)
  } else {
    // A reading that stays the same is worth about one fresh look in each trailer's length.
    looks = millimeters * F64(mm) / F64(rig.lengths[i + 1])
    @observe(rig, first_hitch + i, reading - believed, step_variance(parts) / looks)
  }
}

// Carries the errors through a short drive. In reverse, each hitch's error grows and feeds the
// next.
fn Estimate.spread_doubt(edit self, rig: Rig, travel: Int) {
  // How much each unit turns for each degree of error in the joint that leads it.
  var turns = [0.0; max_trailers + 1], unit_travel = F64(travel)

  // How much each trailer turns the other way for each degree that the unit in front turns.
  var levers = [0.0; max_trailers]
  turns[0] = unit_travel / F64(rig.lengths[0]) / cosine(@steering).powi(2)
  for i in 0..rig.trailer_count() {
    in_line = cosine(@pose.hitches[i])
    unit_travel *= in_line
    levers[i] = in_line * F64(rig.couplings[i]) / F64(rig.lengths[i + 1])
    turns[i + 1] = unit_travel / F64(rig.lengths[i + 1])
  }

  for _ in 0..2 {
    rows = array.map(@doubt, errors => carry(errors, turns, levers, rig.trailer_count()))
    @doubt = array.filled_by(i => array.map(rows, row => row[i]))
  }

  // Rounding leaves the two halves of the matrix a little different. Reversing makes that
  // difference grow and no reading shrinks it, so in a few meters it would swamp the rest.
  for row in 0..variable_count {
    for column in 0..row { @doubt[row][column] = @doubt[column][row] }
  }

  millimeters = F64(travel.abs()) / F64(mm)
  for i in 0..variable_count {
    @doubt[i][i] += millimeters * (if i == trim_index { trim_drift } else { angle_drift }).powi(2)
  }
}

fn carry(
  errors: [F64; variable_count],
  turns: [F64],
  levers: [F64],
  trailer_count: Int,
) -> [F64; variable_count] {
  var carried = errors, turn = turns[0] * errors[trim_index]
  carried[heading_index] += turn
  for i in 0..trailer_count {
    trailer_turn = turns[i + 1] * errors[first_hitch + i] - levers[i] * turn
    carried[first_hitch + i] += turn - trailer_turn
    turn = trailer_turn
  }

  carried
}

fn cosine(angle: Int) -> F64 { F64(units.cos(angle)) / F64(one) }

// Takes in a measurement of one variable, which was `surprise` more than the model said. Every
// other variable moves too, as far as its error goes with that one's.
fn Estimate.observe(edit self, rig: Rig, variable: Int, surprise: Int, variance: F64) {
  shared = @doubt[variable]
  weights = array.map(shared, covariance => covariance / (shared[variable] + variance))
  @trim += nearest(weights[trim_index] * F64(surprise))
  @pose.heading += nearest(weights[heading_index] * F64(surprise))
  for i in 0..rig.trailer_count() {
    @pose.hitches[i] += nearest(weights[first_hitch + i] * F64(surprise))
  }

  for row in 0..variable_count {
    for column in 0..variable_count { @doubt[row][column] -= weights[row] * shared[column] }
  }
}
