import tasks
import ./array

const least = "size 2000 1000\ntractor 100 60\ntrailers 200 150\nstart 1000 500 0\nbay 100 500 0\n"

fn mistake_in(text: Str) -> Text {
  _ = parse(text) catch e { return "{e.line_number else 0}: {e.message}" }
  "none"
}

test "every kind of line is read" {
  yard = parse("""
    # A comment, and then a blank line.

    size 2000 1000.5
    tractor 100 60   # another comment
    trailers 200 150
    start 1000 500 -90 10 -20
    bay 100 500 180
    box 1500 200 300 20 90
    box 50 50 10 10
    tolerance 5 1.5
    servo 30 20
    hitch 50 4
    flaws -0.5 7
    speed 250
    """)

  // Each box is grown by a few micrometers, for rounding.
  hitches = [10 * degree, -20 * degree, 0, 0, 0]
  expect yard == Yard {
    size: Point { x: 2000 * mm, y: 1_000_500 },
    obstacles: [
      Block(Point { x: 1500 * mm, y: 200 * mm }, Direction.of(90 * degree), 150_003, 10_003),
      Block(Point { x: 50 * mm, y: 50 * mm }, Direction.of(0), 5001, 5001),
    ],
    rig: Rig { width: 60 * mm, lengths: [100 * mm, 200 * mm, 150 * mm] },
    parts: Parts {
      top_speed: 2500,
      lock: 30 * degree,
      servo_speed: 20 * degree,
      hitch_limit: 50 * degree,
      sensor_step: 4 * degree,
    },
    flaws: Flaws { trim: -degree / 2, slip: 7 },
    start: Pose { at: Point { x: 1000 * mm, y: 500 * mm }, heading: -90 * degree, hitches },
    bay: Bay { at: Point { x: 100 * mm, y: 500 * mm }, heading: 180 * degree },
    tolerance: Tolerance { distance: 5 * mm, angle: 3 * degree / 2 },
  }
}

test "a line that's left out has README.md's default" {
  expect parse(least)
    == parse(least + "tolerance 10 3\nservo 35 40\nhitch 60 2\nflaws 1 3\nspeed 100")
}

test "every box is kept, however many there are" {
  places = List.filled_by(2000, i => i)
  yard = parse(least + places.map(x => "box {x} 900 1 1").join("\n"))
  expect yard.obstacles.map(box => box.center.x / mm) == places
}

test "each of five hitches starts at its own angle, which the yard's own limit bounds" {
  longest =
    least.replace("200 150", "150 150 150 150 150").replace("500 0\nbay", "500 0 1 -2 3 -4 25\nbay")
  expect parse(longest + "hitch 25.1 2").start.hitches
    == array.map([1, -2, 3, -4, 25], angle => angle * degree)
  expect mistake_in(longest + "hitch 25 2") == "4: a hitch starts at its limit, or past it"
}

test "a mistake is reported with its line" {
  expect mistake_in(least) == "none"
  expect mistake_in("") == "0: a line is missing: size WIDTH DEPTH"
  expect mistake_in(least + "wall 1").starts_with("6: `wall` isn't one of size, tractor,")
  expect mistake_in(least + "box 1 2 3") == "6: expected box X Y LENGTH WIDTH [HEADING]"
  expect mistake_in(least + "box 1 2 3 wide") == "6: `wide` isn't a number"
  expect mistake_in(least + "servo 46 40") == "6: the lock has to be from 10 to 45"
  expect mistake_in(least + "bay 1 2 3") == "6: there's already a bay line"
  expect mistake_in(least.replace("200 150", "90 90 90 90 90 90"))
    == "3: expected trailers LENGTH, for 1 to 5 of them"
}

test "a start that can't be is refused" {
  expect mistake_in(least + "box 700 500 1 1")
    == "4: the rig starts against a box, the table's edge or itself"
  expect mistake_in(least.replace("1000 500 0", "1000 500 0 5"))
    == "4: give a hitch angle for every trailer, or for none"
  expect mistake_in(least.replace("1000 500 0", "1000 500 0 5 -60"))
    == "4: a hitch starts at its limit, or past it"
}

test "a pin that's a fifth of a millimeter inside the longest rig's last trailer touches it" {
  longest = "size 20000 20000\ntractor 2000 500\ntrailers 2000 2000 2000 2000 2000\n"
  places = "start 12000 12000 44.66\nbay 4798.185 4883.155 44.66\nbox 5062.680 4793.337 0 0"
  expect mistake_in(longest + places)
    == "4: the rig starts against a box, the table's edge or itself"
}

test "a number that isn't finite is refused" {
  expect mistake_in(least + "box {each("nan", "inf", "1e999")} 0 1 1").starts_with("6: ")
}

test "both ends of each range are accepted" {
  ends = each(
    "speed 20\nservo 10 5\nhitch 20 0.1\nflaws -5 0\ntolerance 0 0\nbox -20000 -20000 0 0 -360",
    "speed 500\nservo 45 1000\nhitch 90 10\nflaws 5 20\ntolerance 20000 180\nbox 20000 20000 40000 9 360",
  )

  expect mistake_in(least + ends) == "none"
}

test "a number that's just out of range is refused, with the range as it's written" {
  for (line, message) in [
    ("servo 9.999999 40", "the lock has to be from 10 to 45"),
    ("servo 35 1000.000001", "the speed has to be from 5 to 1000"),
    ("hitch 90.000001 2", "the limit has to be from 20 to 90"),
    ("hitch 60 0.0999999", "the step has to be from 0.1 to 10"),
    ("flaws -5.000001 3", "the trim has to be from -5 to 5"),
    ("flaws 1 20.1", "the slip has to be from 0 to 20"),
  ] {
    expect mistake_in(least + line) == "6: {message}"
  }

  expect mistake_in(least.replace("200 150", "200 39.9999"))
    == "3: a trailer's length has to be from 40 to 2000"
}

test "a body line shapes its own unit, wherever it comes" {
  rig = parse("body 2 -150 2 500\n" + least + "body 0 30.5 0 20").rig
  expect rig.shape(0) == Shape { front: 30_500, rear: 0, width: 20 * mm }
  expect rig.shape(1) == Shape { front: 15 * mm, rear: 15 * mm, width: 60 * mm }
  expect rig.shape(2) == Shape { front: -150 * mm, rear: 2 * mm, width: 500 * mm }
}

test "a body may reach 2,000 mm each way, or begin as far back as its axle" {
  roomy = least.replace("2000 1000", "9000 1000").replace("1000 500 0", "5000 500 0")
  expect mistake_in(roomy + "body 0 2000 0 60\nbody 2 0 2000 60") == "none"
  expect mistake_in(least.replace("200 150", "200.0004 150") + "body 1 -200.0004 0 60") == "none"
}

test "a body that can't be is refused, with its line" {
  for (line, message) in [
    ("body 1 0 0", "expected body UNIT FRONT REAR WIDTH"),
    ("body 3 0 0 60", "the unit has to be from 0 to 2"),
    ("body -1 0 0 60", "the unit has to be from 0 to 2"),
    ("body nan 0 0 60", "`nan` isn't a number"),
    ("body 0.5 0 0 60", "the unit has to be a whole number"),
    ("body 0 -0.1 0 60", "the front has to be from 0 to 2000"),
    ("body 1 -200.1 0 60", "the front has to be from -200 to 2000"),
    ("body 2 2000.1 0 60", "the front has to be from -150 to 2000"),
    ("body 1 0 -0.1 60", "the rear has to be from 0 to 2000"),
    ("body 1 0 2000.1 60", "the rear has to be from 0 to 2000"),
    ("body 1 0 0 19.9", "the width has to be from 20 to 500"),
    ("body 1 0 0 500.1", "the width has to be from 20 to 500"),
  ] {
    expect mistake_in(least + line) == "6: {message}"
  }

  expect mistake_in(least + "body 1 0 0 60\nbody 2 0 0 60\nbody 1.0 0 0 60")
    == "8: there's already a body line for unit 1"
}

test "a coupling may be behind by half the front unit, or ahead by a quarter of the shorter one" {
  expect parse("coupling 2 100\n" + least + "coupling 1 -25").rig.couplings
    == [-25 * mm, 100 * mm, 0, 0, 0]
  expect mistake_in(least + "coupling 1 50\ncoupling 2 -37.5") == "none"
  expect mistake_in(least.replace("100 60", "100.001 60") + "coupling 1 50.0005") == "none"
  expect parse(least + "coupling 1 0") == parse(least)
}

test "a coupling that can't be is refused, with its line" {
  for (line, message) in [
    ("coupling 1", "expected coupling UNIT OFFSET"),
    ("coupling 0 0", "the unit has to be from 1 to 2"),
    ("coupling 3 0", "the unit has to be from 1 to 2"),
    ("coupling 1.5 0", "the unit has to be a whole number"),
    ("coupling 1 50.001", "the offset has to be from -25 to 50"),
    ("coupling 1 -25.001", "the offset has to be from -25 to 50"),
    ("coupling 2 100.001", "the offset has to be from -37.5 to 100"),
    ("coupling 2 -37.501", "the offset has to be from -37.5 to 100"),
  ] {
    expect mistake_in(least + line) == "6: {message}"
  }

  expect mistake_in(least + "coupling 2 5\nbody 2 0 0 60\ncoupling 2 5")
    == "8: there's already a coupling line for unit 2"
}

test "a top speed that can't be is refused, with its line" {
  for (line, message) in [
    ("speed", "expected speed TOP"),
    ("speed 200 100", "expected speed TOP"),
    ("speed fast", "`fast` isn't a number"),
    ("speed 19", "the top speed has to be from 20 to 500"),
    ("speed 501", "the top speed has to be from 20 to 500"),
    ("speed -100", "the top speed has to be from 20 to 500"),
    ("speed 150.5", "the top speed has to be a whole number"),
  ] {
    expect mistake_in(least + line) == "6: {message}"
  }

  expect mistake_in("speed 200\n" + least + "speed 200") == "7: there's already a speed line"
}

// Changes one byte of a valid yard, or cuts it off there.
test "a damaged yard doesn't hang or crash the reader" (position: u16, new_byte: u8?) {
  valid = """
    size 600 1200
    tractor 100 60
    trailers 180
    start 300 900 90
    bay 300 50 90
    box 200 150 300 40 90
    """

  var input = copy valid.bytes
  index = Int(position) % input.size
  if new_byte is some(byte) { input[index] = byte } else { input.truncate(index) }
  _ = tasks.isolated(limits: tasks.Limits { cpu: :total(1s), memory: 1 << 28 }, () => {
    parse(input.utf8_lossy()).obstacles.size catch _ { 0 }
  })
}
