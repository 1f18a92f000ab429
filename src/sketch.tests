import ./samples { corner_scene, parked_run, shaped_corner_scene }
import ./yard_file

// This makes a canvas of 78 by 1 characters, with dots of 10 by 10.
const strip = Point { x: 1560, y: 40 }

fn only_row(canvas: Canvas, has_color: Bool = false) -> Text {
  canvas.text(has_color).lines()[1].replace("│", "").trim_end()
}

test "a line that climbs is drawn climbing, and is cut off at the edge" {
  var canvas = Canvas(strip)
  canvas.trace([Point { x: -15, y: -15 }, Point { x: 85, y: 85 }], 31)
  expect only_row(canvas) == "⡠⠊"
  expect only_row(canvas, has_color: true) == "\u{1b}[31m⡠⠊\u{1b}[39m"
}

test "a wall that's thinner than a dot still shows" {
  var canvas = Canvas(strip)
  canvas.fill(Block(Point { x: 32, y: 0 }, Direction.of(0), 1, 1000), gray)
  expect only_row(canvas) == " ⢸"
}

test "a table of any shape fits in 80 columns" {
  size = each("500 200", "20000 20000", "20000 200", "500 20000")
  yard = yard_file.parse("size {size}\ntractor 100 60\ntrailers 180\nstart 300 99 0\nbay -9 9 0")
  lines = draw(yard, none, has_color: false).lines()
  expect lines.size <= max_rows + 2 and lines[0].char_count() <= 80
  expect lines.all(line => line.char_count() == lines[0].char_count())
}

// Returns true if the dot that's this far right and down is raised. Braille numbers its dots down
// the left and then down the right, with the bottom row last.
fn has_dot(rows: [List<Char>], right: Int, down: Int) -> Bool {
  cell = rows[1 + down / 4][1 + right / 2]
  place = if down % 4 == 3 { 6 + right % 2 } else { 3 * (right % 2) + down % 4 }
  cell != ' ' and ((Int(cell) - 0x2800) >> place) & 1 == 1
}

// The table is 1,560 mm wide, so a dot is 10 mm. A track can clip a dot's corner without raising
// it.
test "every wheel leaves dots where the model says that it went" {
  scene = each(corner_scene(), shaped_corner_scene())
  yard = yard_file.parse(scene.text())
  run = parked_run(yard)
  rows = draw(yard, run, has_color: false).lines().map(line => line.char_list())
  for truck in run.ticks {
    for wheel in scene.wheels(truck.pose) {
      (right, down) = (wheel.x / 10.0, (scene.size.1 - wheel.y) / 10.0)
      expect [(-0.5, -0.5), (-0.5, 0.5), (0.5, -0.5), (0.5, 0.5)].any(((dx, dy)) => {
        has_dot(rows, (right + dx).to_int_clamped(0, 155), (down + dy).to_int_clamped(0, 119))
      })
    }
  }
}

test "a box is filled in" {
  yard = yard_file.parse(corner_scene().text() + "box 1300 1000 190 90")
  rows = draw(yard, none, has_color: false).lines().map(line => line.char_list())
  for right in 115..145 {
    for down in 10..30 {
      expect has_dot(rows, right, down) == (120 <= right < 140 and 15 <= down < 25)
    }
  }
}
