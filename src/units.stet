// Fixed-point lengths, angles and directions. The simulation uses only integers, so it can be
// proved about, and a run repeats exactly.

// Lengths are in micrometers.
pub const mm = 1000

// Everything runs on one clock. Speeds are distances per tick, and are negative in reverse.
pub const ticks_per_second = 100
pub const mm_per_second = mm / ticks_per_second

// No motor is faster, so the claims about rolling cover steps of up to this.
pub const max_speed = 500 * mm_per_second

// Angles are in 1,048,576ths of a degree, counterclockwise, and a heading of 0 points along x.
pub const degree = 1 << 20
pub const full_turn = 360 * degree
pub const radian = 60_078_979

// Sines, cosines and other fractions are in 65,536ths.
pub const one = 1 << 16

pub type Ratio = Int where -one <= it <= one

pub data Point { x: Int, y: Int }

// A vector of length `one`, apart from rounding.
pub data Direction { x: Ratio, y: Ratio }

const table_step = degree / 4

// The table is this much finer than its answers, so that they're only rounded once.
const table_scale = 256

const table_steps = full_turn / table_step

// No sine and cosine have squares that add up to more than this. It's 0.45% more than they should,
// since it goes by the larger end of each step of the table.
pub const max_square_sum = one * one * 10_045 / 10_000

// The build checks this of the table, and the prover can then rely on it.
type Sines = List<i32>
  where it.size == table_steps + 1
    and every step in 0..table_steps { square_sum(it, step) <= max_square_sum }

fn square_sum(entries: [i32], step: Int) -> Int {
  (sine, cosine) = (peak(entries, step), peak(entries, (step + table_steps / 4) % table_steps))
  sine * sine + cosine * cosine
}

fn peak(entries: [i32], step: Int) -> Int {
  max(Int(entries[step]).abs(), Int(entries[step + 1]).abs()) / table_scale + 1
}

// The last entry repeats the first, so that every entry has a next one to interpolate toward.
const sines: Sines = List.filled_by(table_steps + 1, i => {
  i32(nearest((F64(i * table_step) / F64(degree)).to_radians().sin() * F64(one * table_scale)))
})

// Rounds a float that's known to be of a moderate size.
pub fn nearest(value: F64) -> Int {
  value.round().to_int() else panic("the number is out of range")
}

pub fn sin(angle: Int) -> Ratio {
  // Nearly every angle is within a turn of 0, where there's no need to divide.
  lifted = if angle < 0 { angle + full_turn } else { angle }
  wrapped = if 0 <= lifted < full_turn { lifted } else { angle.floor_mod(full_turn) }
  below = Int(sines[wrapped / table_step])
  above = Int(sines[wrapped / table_step + 1])
  divide_rounded(below + (above - below) * (wrapped % table_step) / table_step, table_scale)
}

pub fn cos(angle: Int) -> Ratio { sin(angle + 90 * degree) }

pub proof fn sines_stay_near_the_circle(angle: Int) {
  require angle + 90 * degree <= Int.max_value()
  claim sin(angle) * sin(angle) + cos(angle) * cos(angle) <= max_square_sum

  spec step = angle.floor_mod(full_turn) / table_step
  prove square_sum(sines, step) <= max_square_sum
  stays_under_its_peak(angle)
  square_is_bounded(sin(angle), peak(sines, step))

  // The cosine is the sine a quarter of the table further on.
  stays_under_its_peak(angle + 90 * degree)
  square_is_bounded(cos(angle), peak(sines, (step + table_steps / 4) % table_steps))
}

pub proof fn square_is_bounded(value: Int, bound: Int) {
  require value.abs() <= bound
  claim value * value <= bound * bound
}

proof fn stays_under_its_peak(angle: Int) {
  claim sin(angle).abs() <= peak(sines, angle.floor_mod(full_turn) / table_step)
}

// Returns the same angle as one from -180 degrees up to 180.
pub fn shortest(angle: Int) -> Int { (angle + full_turn / 2).floor_mod(full_turn) - full_turn / 2 }

// Divides and rounds to the nearest, so that a long run of small steps doesn't drift.
pub inline fn divide_rounded(value: Int, divisor: Int) -> Int {
  require divisor > 0

  (value + divisor / 2).floor_div(divisor)
}

pub inline fn scale(value: Int, ratio: Int) -> Int { divide_rounded(value * ratio, one) }

pub fn Direction.of(heading: Int) -> Direction { Direction { x: cos(heading), y: sin(heading) } }

// Returns the most that a point can be out by, after it's moved this far by a rounded Direction.
pub inline fn rounding_over(distance: Size) -> Size { distance.ceil_div(one) }

pub fn Direction.left(self) -> Direction { Direction { x: -@y, y: @x } }

pub fn Point.moved(self, toward: Direction, distance: Int) -> Point {
  Point { x: @x + scale(distance, toward.x), y: @y + scale(distance, toward.y) }
}

// Returns how far this point is beyond `origin`, in the given direction.
pub fn Point.beyond(self, origin: Point, toward: Direction) -> Int {
  divide_rounded((@x - origin.x) * toward.x + (@y - origin.y) * toward.y, one)
}

pub fn Point.distance_to(self, other: Point) -> Int {
  (dx, dy) = (@x - other.x, @y - other.y)
  (dx * dx + dy * dy).isqrt()
}
