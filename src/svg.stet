// Draws a yard and every wheel's track as an SVG, at one unit to the millimeter.
import markup
import ./block { Block }
import ./rig { Axle, Pose, Rig, max_units }
import ./tracks { Track }
import ./trial { Run }
import ./units { Direction, Point, mm }
import ./yard { Yard }

const colors: [Str; max_units] = ["#d1342f", "#1f6fc4", "#1d9a55", "#e08a00", "#8b4bc4", "#00939c"]

// Without a run, it shows the problem alone.
pub fn draw(yard: Yard, run: Run?) -> Text {
  var shapes: List<Html> = [bay(yard)]
  for obstacle in yard.obstacles { shapes.push(polygon(yard, obstacle, "#6f7780", "#3d434a")) }

  stretches = if run is some(driven) { tracks.stretches(driven) } else { [] }
  for stretch in stretches {
    for track in stretch.tracks(yard.rig) {
      shapes.push(polyline(yard, track, is_faint: stretch.gear == :forward))
    }
  }

  // The rig is shown faintly wherever it set off, and in full where it ended.
  for stretch in stretches { shapes.push(truck(yard, stretch.poses[0], opacity: 0.35)) }
  shapes.push(truck(yard, run?.ticks.last()?.pose else yard.start, opacity: 1.0))

  (width, depth) = (millimeters(yard.size.x), millimeters(yard.size.y))
  picture: Html = """
    <svg xmlns="http://www.w3.org/2000/svg" viewBox="0 0 {width} {depth}" stroke-width="{millimeters(yard.rig.width / 24)}" stroke-linejoin="round" stroke-linecap="round">
    <rect width="{width}" height="{depth}" fill="#f3efe6"/>
    {shapes}</svg>

    """
  picture.text()
}

fn bay(yard: Yard) -> Html {
  rig = yard.rig
  axle = rig.last_axle(rig.straight_from(yard.bay.at, yard.bay.heading))
  polygon(yard, rig.body(rig.trailer_count(), axle, rig.width / 5), "#ffe27a", "#c9a100")
}

// Bars pass under every unit, so they're drawn first. A trailer's nose may ride over the unit in
// front, so it's drawn later.
fn truck(yard: Yard, pose: Pose, opacity: F64) -> Html {
  rig = yard.rig
  axles = rig.axles(pose)
  var bars = List<Html>(), bodies = List<Html>()
  for unit in 0..rig.unit_count() {
    for piece in rig.pieces(unit) {
      outline = rig.outline(unit, piece, axles[unit])
      match piece {
        :body => bodies.push(polygon(yard, outline, colors[unit], "#22262a"))
        :bar(_) => bars.push(line(yard, outline))
      }
    }
  }

  glass = polygon(yard, windshield(rig, axles[0]), "#cfeaff", "#22262a")
  "<g opacity=\"{opacity}\">\n{bars}{bodies}{glass}</g>\n"
}

// It stays inside the tractor's body, however short and wide that is.
fn windshield(rig: Rig, axle: Axle) -> Block {
  (cab, wheelbase) = (rig.shape(0), rig.lengths[0])
  half_depth = min(cab.width / 8, min(cab.front, cab.rear) + wheelbase / 5)
  Block(axle.at.moved(axle.facing, wheelbase * 4 / 5), axle.facing, half_depth, cab.width * 2 / 5)
}

fn polygon(yard: Yard, block: Block, fill: Str, stroke: Str) -> Html {
  "<polygon points=\"{points(yard, block.corners())}\" fill=\"{fill}\" stroke=\"{stroke}\"/>\n"
}

fn line(yard: Yard, bar: Block) -> Html {
  (from, to) =
    (bar.center.moved(bar.axis, -bar.half_length), bar.center.moved(bar.axis, bar.half_length))
  (x1, y1) = (millimeters(from.x), millimeters(yard.size.y - from.y))
  (x2, y2) = (millimeters(to.x), millimeters(yard.size.y - to.y))
  "<line x1=\"{x1}\" y1=\"{y1}\" x2=\"{x2}\" y2=\"{y2}\" stroke=\"#22262a\"/>\n"
}

fn polyline(yard: Yard, track: Track, is_faint: Bool) -> Html {
  opacity = if is_faint { 0.3 } else { 0.9 }
  "<polyline points=\"{points(yard, track.points)}\" fill=\"none\" stroke=\"{colors[track.unit]}\" opacity=\"{opacity}\"/>\n"
}

// The yard's y goes up, and an SVG's goes down.
fn points(yard: Yard, corners: [Point]) -> Text {
  corners.map(point => "{millimeters(point.x)},{millimeters(yard.size.y - point.y)}").join(" ")
}

fn millimeters(length: Int) -> Text { (F64(length) / F64(mm)).to_fixed(1) }
