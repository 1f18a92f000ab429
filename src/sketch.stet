// Draws a yard and every wheel's track for a terminal, in Braille dots.
import ./block { Block, are_apart }
import ./rig { Pose, max_units }
import ./tracks
import ./trial { Run }
import ./units { Direction, Point }
import ./yard { Yard }

// With its frame, the sketch fits in 80 columns. A character is 2 dots wide and 4 high.
const max_columns = 78
const max_rows = 36

// The bit of each dot in a Braille character, by row and then by column.
const dot_bits: [[u8; 2]; 4] = [[0x01, 0x08], [0x02, 0x10], [0x04, 0x20], [0x40, 0x80]]

// ANSI color codes. The units' colors are the same as in the SVG.
const unit_colors: [u8; max_units] = [31, 34, 32, 33, 35, 36]
const gray: u8 = 90
const default_color: u8 = 39

data Cell { dots: u8 = 0, color: u8 = default_color }

type Canvas { size: Point, dot: Int, columns: Int, cells: List<Cell> }

// Without a run, it shows the problem alone.
pub fn draw(yard: Yard, run: Run?, has_color: Bool) -> Text {
  var canvas = Canvas(yard.size)
  for obstacle in yard.obstacles { canvas.fill(obstacle, gray) }

  if run is some(driven) {
    for stretch in tracks.stretches(driven) {
      for track in stretch.tracks(yard.rig) { canvas.trace(track.points, unit_colors[track.unit]) }
    }
  }

  for pose in [yard.start, run?.ticks.last()?.pose else yard.target()] {
    canvas.outline(yard, pose)
  }

  canvas.text(has_color)
}

fn Canvas.new(size: Point) -> Canvas {
  dot = max(size.x.ceil_div(2 * max_columns), size.y.ceil_div(4 * max_rows))
  columns = size.x.ceil_div(2 * dot)
  Canvas { size, dot, columns, cells: List.filled(columns * size.y.ceil_div(4 * dot), Cell {}) }
}

// A point that's off the table is left out.
fn Canvas.plot(edit self, point: Point, color: u8) {
  if not (0 <= point.x < @size.x and 0 < point.y <= @size.y) { return }
  (x, y) = (point.x / @dot, (@size.y - point.y) / @dot)
  edit cell = @cells[y / 4 * @columns + x / 2]
  cell.dots |= dot_bits[y % 4][x % 2]
  cell.color = color
}

// Sets every dot that the block touches, so that even the thinnest wall shows.
fn Canvas.fill(edit self, block: Block, color: u8) {
  half = @dot / 2
  for x in 0..@size.x by @dot {
    for down in 0..@size.y by @dot {
      corner = Point { x, y: @size.y - down }
      center = Point { x: corner.x + half, y: corner.y - half }
      if not are_apart(block, Block(center, Direction.of(0), half, half)) { @plot(corner, color) }
    }
  }
}

fn Canvas.trace(edit self, points: [Point], color: u8) {
  for i in 1..points.size {
    (from, to) = (points[i - 1], points[i])
    steps = from.distance_to(to) / @dot + 1
    for step in 0..=steps {
      x = from.x + (to.x - from.x) * step / steps
      @plot(Point { x, y: from.y + (to.y - from.y) * step / steps }, color)
    }
  }
}

fn Canvas.outline(edit self, yard: Yard, pose: Pose) {
  for unit in 0..yard.rig.unit_count() {
    [a, b, c, d] = yard.rig.body(unit, yard.rig.axles(pose)[unit], 0).corners()
    @trace([a, b, c, d, a], unit_colors[unit])
  }
}

fn Canvas.text(self, has_color: Bool) -> Text {
  var text = "┌{"─".repeat(@columns)}┐\n"
  for row in @cells.chunks(@columns) {
    text.add("│")
    for span in row.chunks_by(cell => cell.color) {
      is_colored = has_color and span[0].color != default_color
      if is_colored { text.add("\u{1b}[{span[0].color}m") }
      for cell in span { text.push_char(braille(cell.dots)) }
      if is_colored { text.add("\u{1b}[{default_color}m") }
    }

    text.add("│\n")
  }

  text + "└{"─".repeat(@columns)}┘\n"
}

fn braille(dots: u8) -> Char {
  if dots == 0 {
    ' '
  } else {
    Char.of(0x2800 + u32(dots)) else panic("that isn't a character")
  }
}
