// The simulated model: its motor, its steering servo and its sensors, which all run on one clock.
import ./array
import ./rig { Hitches, Pose, Rig, further_swings_more, is_small_step, max_trailers, slope }
import ./units { Point, degree, divide_rounded, max_speed, mm, mm_per_second, ticks_per_second }

pub const default_top_speed = 100 * mm_per_second
const ticks_to_top_speed = ticks_per_second / 2

const camera_step = mm
const camera_angle_step = degree / 4

// The types and the reader of yards share these limits.
pub const min_top_speed = 20 * mm_per_second
pub const min_lock = 10 * degree
pub const max_lock = 45 * degree
pub const min_servo_speed = 5 * degree
pub const max_servo_speed = 1000 * degree
pub const min_hitch_limit = 20 * degree
pub const max_hitch_limit = 90 * degree
pub const min_sensor_step = degree / 10
pub const max_sensor_step = 10 * degree
pub const max_trim = 5 * degree
pub const max_slip = 20

pub type Speed = Int where -max_speed <= it <= max_speed
pub type TopSpeed = Int where min_top_speed <= it <= max_speed
pub type Lock = Int where min_lock <= it <= max_lock
pub type ServoSpeed = Int where min_servo_speed <= it <= max_servo_speed
pub type HitchLimit = Int where min_hitch_limit <= it <= max_hitch_limit
pub type SensorStep = Int where min_sensor_step <= it <= max_sensor_step
pub type Trim = Int where -max_trim <= it <= max_trim
pub type Slip = Int where 0 <= it <= max_slip

// What the autopilot is told about the hardware.
pub data Parts {
  top_speed: TopSpeed = default_top_speed,
  lock: Lock = 35 * degree,
  servo_speed: ServoSpeed = 40 * degree,  // per second
  hitch_limit: HitchLimit = 60 * degree,
  sensor_step: SensorStep = 2 * degree,
}

// What it isn't told, and has to correct for.
pub data Flaws {
  trim: Trim = degree,  // how far left of the commanded angle the wheels point
  slip: Slip = 3,       // the percentage of the motor's travel that the tires lose
}

pub data Command { speed: Speed, steering: Int }

pub data Readings {
  at: Point,     // from the overhead camera
  heading: Int,  // likewise
  hitches: Hitches,
  motor: Speed,
}

pub data Truck { pose: Pose, steering: Int = 0, motor: Speed = 0 }

// Returns true if one tick can take the truck from `before` to `after`. The rig has rolled as far
// as the motor turned, less the slip, along the curve that the steering sets.
pub spec fn is_one_tick(rig: Rig, parts: Parts, flaws: Flaws, before: Truck, after: Truck) -> Bool {
  after.motor.abs() <= parts.top_speed
    and after.steering.abs() <= parts.lock
    and (after.steering - before.steering).abs() * ticks_per_second <= parts.servo_speed
    and after.pose
      == rig.rolled(before.pose, slope(after.steering), after.motor * (100 - flaws.slip) / 100)
}

// Advances the clock by one tick.
pub fn Truck.tick(edit self, rig: Rig, parts: Parts, flaws: Flaws, command: Command) {
  require @steering.abs() <= parts.lock
  claim is_one_tick(rig, parts, flaws, old self, self)
  claim if @motor < 0 { command.speed <= @motor }
  claim if command.speed == 0 { @motor == 0 }

  // The wheels turn toward the commanded angle plus the trim, and don't overshoot it.
  spec target = (command.steering + flaws.trim).clamp(-parts.lock, parts.lock)
  claim min(old @steering, target) <= @steering <= max(old @steering, target)
  claim if old @steering != target { @steering != old @steering }
  claim is_small_step(rig, old @pose, @pose, @motor)
  claim if @motor == 0 { @pose == old @pose }

  @steering = parts.turn_servo(@steering, command.steering + flaws.trim)
  @motor = parts.run_motor(@motor, command.speed)
  travel = @motor * (100 - flaws.slip) / 100
  rig.roll(edit @pose, slope(@steering), travel)
  proof further_swings_more(rig, travel, @motor)
}

// Returns the steering angle after one tick of turning toward the target.
pub fn Parts.turn_servo(self, steering: Int, target: Int) -> Int {
  most = @servo_speed / ticks_per_second
  steering + (target.clamp(-@lock, @lock) - steering).clamp(-most, most)
}

// The motor takes half a second to reach its top speed. It drives a worm gear, so it doesn't coast.
fn Parts.run_motor(self, speed: Speed, wanted: Speed) -> Speed {
  claim if wanted >= 0 { 0 <= result <= wanted } else { wanted <= result <= 0 }
  claim result.abs() <= @top_speed

  wanted.clamp(-@sped_up(max(-speed, 0)), @sped_up(max(speed, 0)))
}

// Returns the speed after one tick at full power. A tick's share of the top speed needn't be whole,
// so the gain is that of the tick in which a start from rest would pass this speed.
fn Parts.sped_up(self, speed: Size) -> Int {
  tick = (speed * ticks_to_top_speed).ceil_div(@top_speed)
  gain = @top_speed * (tick + 1) / ticks_to_top_speed - @top_speed * tick / ticks_to_top_speed
  min(speed + gain, @top_speed)
}

pub fn Truck.read(self, parts: Parts) -> Readings {
  claim every i in 0..max_trailers {
    result.hitches[i] == read_hitch(@pose.hitches[i], parts.sensor_step)
  }

  Readings {
    at: Point { x: quantize(@pose.at.x, camera_step), y: quantize(@pose.at.y, camera_step) },
    heading: quantize(@pose.heading, camera_angle_step),
    hitches: array.map(@pose.hitches, hitch => read_hitch(hitch, parts.sensor_step)),
    motor: @motor,
  }
}

// Returns the middle of the step that the hitch is in. Straight ahead is on the line between two
// steps, so that a trailer can't wander unseen while the rig backs down a straight.
pub fn read_hitch(hitch: Int, step: SensorStep) -> Int {
  claim 2 * (result - hitch).abs() <= step

  hitch.floor_div(step) * step + step / 2
}

fn quantize(value: Int, step: Int) -> Int {
  require step > 0

  divide_rounded(value, step) * step
}
