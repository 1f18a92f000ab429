// The autopilot's idea of where the rig is. The sensors are too coarse to steer by, so it runs its
// own model of the rig, and nudges that toward each reading.
import ./hardware { Parts, Readings }
import ./rig { Hitches, Pose, Rig, slope }
import ./units { Direction, degree, divide_rounded, mm }

// Each tick, the model moves this fraction of the way toward the camera's reading.
const camera_smoothing = 16

pub type Estimate {
  pub readonly pose: Pose,
  pub readonly trim: Int = 0,
  pub readonly steering: Int = 0,  // A hobby servo doesn't report its angle.
  last_hitches: Hitches,
}

pub fn Estimate.new(readings: Readings) -> Estimate {
  pose = Pose { at: readings.at, heading: readings.heading, hitches: readings.hitches }
  Estimate { pose, last_hitches: readings.hitches }
}

// Accounts for one tick, in which the servo was sent `commanded`.
pub fn Estimate.update(edit self, rig: Rig, parts: Parts, commanded: Int, readings: Readings) {
  @steering = parts.turn_servo(@steering, commanded + @trim)

  // What the tires lost to slip shows up as the camera's lead or lag.
  facing = Direction.of(@pose.heading)
  lead = readings.at.beyond(@pose.at, facing) - readings.motor
  travel = readings.motor + divide_rounded(lead, camera_smoothing)
  rig.roll(edit @pose, slope(@steering), travel)

  drift = readings.at.beyond(@pose.at, facing.left())
  @pose.at = @pose.at.moved(facing.left(), divide_rounded(drift, camera_smoothing))
  @follow_heading(rig, readings.heading, readings.motor)
  for i in 0..rig.trailer_count() { @follow_hitch(i, readings.hitches[i], parts.sensor_step) }
}

// A heading that keeps drifting to one side means that the wheels are out of trim.
fn Estimate.follow_heading(edit self, rig: Rig, measured: Int, motor: Int) {
  turn = divide_rounded(measured - @pose.heading, camera_smoothing)
  @pose.heading += turn
  @pose.hitches[0] += turn

  // This learns most of the trim in the first 200 mm.
  learned = divide_rounded(turn * rig.lengths[0] * motor.sign(), 80 * mm)
  @trim = (@trim + learned).clamp(-10 * degree, 10 * degree)
}

// A reading only says which step the hitch is in. But at the moment that it changes, the hitch is
// on the line between two steps, which is as good as a fine sensor.
fn Estimate.follow_hitch(edit self, i: Int, measured: Int, step: Int) {
  last = replace(edit @last_hitches[i], measured)
  @pose.hitches[i] = if measured != last {
    measured - (measured - last).sign() * step / 2
  } else {
    @pose.hitches[i].clamp(measured - step / 2, measured + step / 2)
  }
}
