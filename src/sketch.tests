import ./yard_file

// This makes a canvas of 78 by 1 characters, with dots of 10 by 10.
const strip = Point { x: 1560, y: 40 }

fn only_row(canvas: Canvas, has_color: Bool = false) -> Text {
  canvas.text(has_color).lines()[1].replace("│", "").trim_end()
}

test "a line that climbs is drawn climbing, and is cut off at the edge" {
  var canvas = Canvas(strip)
  canvas.trace([Point { x: -15, y: -15 }, Point { x: 85, y: 85 }], 31)
  expect only_row(canvas) == "⡠⠊"
  expect only_row(canvas, has_color: true) == "\u{1b}[31m⡠⠊\u{1b}[39m"
}

test "a wall that's thinner than a dot still shows" {
  var canvas = Canvas(strip)
  canvas.fill(Block(Point { x: 32, y: 0 }, Direction.of(0), 1, 1000), gray)
  expect only_row(canvas) == " ⢸"
}

test "a table of any shape fits in 80 columns" {
  size = each("500 200", "20000 20000", "20000 200", "500 20000")
  yard = yard_file.parse("size {size}\ntractor 100 60\ntrailers 180\nstart 300 99 0\nbay -9 9 0")
  lines = draw(yard, none, has_color: false).lines()
  expect lines.size <= max_rows + 2 and lines[0].char_count() <= 80
  expect lines.all(line => line.char_count() == lines[0].char_count())
}
