// Reads a yard from text. Each line is a keyword and some numbers, in millimeters and degrees.
// README.md describes them.
import ./block { Block }
import ./encoding { byte_order_mark }
import ./hardware {
  Flaws, Parts, max_hitch_limit, max_lock, max_sensor_step, max_servo_speed, max_slip, max_trim,
  min_hitch_limit, min_lock, min_sensor_step, min_servo_speed, min_top_speed,
}
import ./rig {
  Pose, Rig, Shape, max_length, max_overhang, max_trailers, max_width, min_length, min_width,
}
import ./units { Direction, Point, degree, full_turn, max_speed, mm, mm_per_second, nearest }
import ./yard { Bay, Tolerance, Yard }

// The largest table. It keeps the fixed-point products well inside 64 bits.
const max_side = 20_000 * mm

pub data Mistake { line_number: Int?, message: Text }

table Keyword | usage: Str                   | fewest: Int | most: Int {
  size        | "WIDTH DEPTH"                | 2           | 2
  tractor     | "WHEELBASE WIDTH"            | 2           | 2
  trailers    | "LENGTH, for 1 to 5 of them" | 1           | max_trailers
  start       | "X Y HEADING [HITCH...]"     | 3           | 3 + max_trailers
  bay         | "X Y HEADING"                | 3           | 3
  box         | "X Y LENGTH WIDTH [HEADING]" | 4           | 5
  tolerance   | "DISTANCE ANGLE"             | 2           | 2
  servo       | "LOCK SPEED"                 | 2           | 2
  hitch       | "LIMIT STEP"                 | 2           | 2
  flaws       | "TRIM SLIP"                  | 2           | 2
  body        | "UNIT FRONT REAR WIDTH"      | 4           | 4
  coupling    | "UNIT OFFSET"                | 2           | 2
  speed       | "TOP"                        | 1           | 1
}

data Line { number: Int, keyword: Keyword, values: List<F64> }

pub fn parse(text: Str) -> Yard {
  lines = read_lines(text)
  size_line = required(lines, :size)
  size = Point {
    x: size_line.length(0, "the width", mm, max_side),
    y: size_line.length(1, "the depth", mm, max_side),
  }

  rig = read_rig(lines)
  parts = read_parts(optional(lines, :speed), optional(lines, :servo), optional(lines, :hitch))
  start = required(lines, :start)
  bay = required(lines, :bay)
  yard = Yard {
    size,
    obstacles: lines.filter(line => line.keyword == :box).map(line => read_box(line)),
    rig,
    parts,
    flaws: read_flaws(optional(lines, :flaws)),
    start: read_start(start, rig, parts),
    bay: Bay { at: bay.point(), heading: bay.heading(2) },
    tolerance: read_tolerance(optional(lines, :tolerance)),
  }

  if not yard.is_clear_at(yard.start) {
    fail start.mistake("the rig starts against a box, the table's edge or itself")
  }

  yard
}

fn read_lines(text: Str) -> List<Line> {
  var lines = List<Line>()
  for index, whole in text.trim_prefix(byte_order_mark).lines() {
    words = whole.cut('#').0.words().list()
    first = words.first() else continue
    line_number = index + 1
    keyword = Keyword.from_name(first) else {
      known = Keyword.all.map(word => word.name).join(", ")
      fail Mistake { line_number, message: "`{first}` isn't one of {known}" }
    }

    if not (keyword.fewest <= words.size - 1 <= keyword.most) {
      fail Mistake { line_number, message: "expected {keyword.name} {keyword.usage}" }
    }

    values = words[1..].map(word => {
      word.to_float() else fail Mistake { line_number, message: "`{word}` isn't a number" }
    })

    lines.push(Line { number: line_number, keyword, values })
  }

  lines
}

fn optional(lines: [Line], keyword: Keyword) -> Line? {
  found = lines.filter(line => line.keyword == keyword)
  if found.get(1) is some(second) { fail second.mistake("there's already a {keyword.name} line") }
  found.first()
}

fn required(lines: [Line], keyword: Keyword) -> Line {
  optional(lines, keyword) else fail Mistake {
    line_number: none,
    message: "a line is missing: {keyword.name} {keyword.usage}",
  }
}

// Returns the lines that begin with the keyword, by the unit that each is for.
fn by_unit(lines: [Line], keyword: Keyword, first: Int, last: Int) -> Map<Int, Line> {
  var found = Map<Int, Line>()
  for line in lines.filter(each_line => each_line.keyword == keyword) {
    unit = line.whole(0, "the unit", first, last)
    if found.has(unit) {
      fail line.mistake("there's already a {keyword.name} line for unit {unit}")
    }

    found[unit] = line
  }

  found
}

fn read_rig(lines: [Line]) -> Rig {
  (tractor, trailers) = (required(lines, :tractor), required(lines, :trailers))
  var lengths: List<rig.Length> = [tractor.length(0, "the wheelbase", min_length, max_length)]
  for i in 0..trailers.values.size {
    lengths.push(trailers.length(i, "a trailer's length", min_length, max_length))
  }

  var rig = Rig { width: tractor.length(1, "the width", min_width, max_width), lengths }

  // The limits come from the lengths as they were written, so that rounding can't move them.
  written = [tractor.values[0]] + trailers.values
  for unit, line in by_unit(lines, :body, 0, rig.trailer_count()) {
    least_front = if unit == 0 { 0.0 } else { -written[unit] }
    rig.shapes[unit] = Shape {
      front: line.scaled(1, "the front", least_front, as_written(max_overhang, mm), mm),
      rear: line.length(2, "the rear", 0, max_overhang),
      width: line.length(3, "the width", min_width, max_width),
    }
  }

  for unit, line in by_unit(lines, :coupling, 1, rig.trailer_count()) {
    (ahead, shorter) = (written[unit - 1], min(written[unit - 1], written[unit]))

    // allow(slow-guard): there are at most five couplings to check.
    rig.couplings[unit - 1] = line.scaled(1, "the offset", -shorter / 4.0, ahead / 2.0, mm)
  }

  rig
}

fn read_parts(speed: Line?, servo: Line?, hitch: Line?) -> Parts {
  var parts = Parts {}
  if speed is some(line) {
    (slowest, fastest) = (min_top_speed / mm_per_second, max_speed / mm_per_second)
    parts.top_speed = line.whole(0, "the top speed", slowest, fastest) * mm_per_second
  }

  if servo is some(line) {
    parts.lock = line.angle(0, "the lock", min_lock, max_lock)
    parts.servo_speed = line.angle(1, "the speed", min_servo_speed, max_servo_speed)
  }

  if hitch is some(line) {
    parts.hitch_limit = line.angle(0, "the limit", min_hitch_limit, max_hitch_limit)
    parts.sensor_step = line.angle(1, "the step", min_sensor_step, max_sensor_step)
  }

  parts
}

fn read_flaws(given: Line?) -> Flaws {
  line = given else return Flaws {}
  Flaws {
    trim: line.angle(0, "the trim", -max_trim, max_trim),
    slip: nearest(line.value(1, "the slip", 0.0, F64(max_slip))),
  }
}

fn read_tolerance(given: Line?) -> Tolerance {
  line = given else return Tolerance {}
  Tolerance {
    distance: line.length(0, "the distance", 0, max_side),
    angle: line.angle(1, "the angle", 0, 180 * degree),
  }
}

fn read_start(line: Line, rig: Rig, parts: Parts) -> Pose {
  var pose = Pose { at: line.point(), heading: line.heading(2) }
  given = line.values.size - 3
  if given != 0 and given != rig.trailer_count() {
    fail line.mistake("give a hitch angle for every trailer, or for none")
  }

  for i in 0..given {
    pose.hitches[i] = line.heading(3 + i)
    if pose.hitches[i].abs() >= parts.hitch_limit {
      fail line.mistake("a hitch starts at its limit, or past it")
    }
  }

  pose
}

fn read_box(line: Line) -> Block {
  heading = if line.values.size == 5 { line.heading(4) } else { 0 }
  length = line.length(2, "the length", 0, 2 * max_side)
  width = line.length(3, "the width", 0, 2 * max_side)

  // Its direction is rounded, so it's grown by as much as that could move a corner.
  extra = units.rounding_over((length + width) / 2)
  Block(line.point(), Direction.of(heading), length.ceil_div(2) + extra, width.ceil_div(2) + extra)
}

fn Line.mistake(self, message: Str) -> Mistake { Mistake { line_number: @number, message } }

fn Line.value(self, index: Int, name: Str, low: F64, high: F64) -> F64 {
  value = @values[index]
  if not (low <= value <= high) { fail @mistake("{name} has to be from {low} to {high}") }
  value
}

fn Line.whole(self, index: Int, name: Str, low: Int, high: Int) -> Int {
  value = @value(index, name, F64(low), F64(high))
  if value != value.round() { fail @mistake("{name} has to be a whole number") }
  nearest(value)
}

// Checks a number against limits as they'd be written in a yard, and multiplies it by its unit.
fn Line.scaled(self, index: Int, name: Str, low: F64, high: F64, unit: Int) -> Int {
  nearest(@value(index, name, low, high) * F64(unit))
}

fn Line.length(self, index: Int, name: Str, low: Int, high: Int) -> Int {
  @scaled(index, name, as_written(low, mm), as_written(high, mm), mm)
}

fn Line.angle(self, index: Int, name: Str, low: Int, high: Int) -> Int {
  @scaled(index, name, as_written(low, degree), as_written(high, degree), degree)
}

// Returns a limit to three decimal places, since a tenth of a degree isn't stored exactly.
fn as_written(limit: Int, unit: Int) -> F64 { (F64(limit) * 1000.0 / F64(unit)).round() / 1000.0 }

fn Line.heading(self, index: Int) -> Int { @angle(index, "an angle", -full_turn, full_turn) }

fn Line.point(self) -> Point {
  Point { x: @length(0, "x", -max_side, max_side), y: @length(1, "y", -max_side, max_side) }
}
