import random
import ./model { Scene, Spot, draw_box }
import ./samples { corner_scene, parked_run, shaped_corner_scene }
import ./yard_file

// Reads a shape's points back into the yard's own coordinates.
fn points_of(shape: Str, depth: F64) -> List<Spot> {
  listed = shape.split('"').get(1) else panic("it has no points")
  listed.words().map(pair => {
    [x, down] =
      pair.split(',').filter_map(number => number.to_float()) else panic("it isn't a point")
    Spot { x, y: depth - down, heading: 0.0 }
  })
}

fn is_near(spot: Spot, others: [Spot], most: F64) -> Bool {
  others.any(other => spot.distance_to(other) <= most)
}

test "each wheel's track is drawn where the model says that it went, and nowhere else" {
  scene = each(corner_scene(), shaped_corner_scene())
  yard = yard_file.parse(scene.text())
  run = parked_run(yard)
  polylines = draw(yard, run).lines().filter(line => line.starts_with("<polyline"))

  // Each stretch in one gear has a line for each of the 8 wheels.
  stretches = run.ticks.filter(truck => truck.motor != 0).chunks_by(truck => truck.motor > 0).list()
  expect stretches.size >= 2 and polylines.size == 8 * stretches.size
  for i, stretch in stretches {
    wheels = stretch.map(truck => scene.wheels(truck.pose))
    for wheel in 0..8 {
      polyline = polylines[8 * i + wheel]
      (drawn, driven) = (points_of(polyline, scene.size.1), wheels.map(spots => spots[wheel]))
      expect drawn.all(spot => is_near(spot, driven, 0.1))
      expect driven.all(spot => is_near(spot, drawn, 4.0))
      expect polyline.contains(`opacity="0.3"`) == (stretch[0].motor > 0)
      expect polyline.contains(colors[[0, 0, 0, 0, 1, 1, 2, 2][wheel]])
    }
  }
}

test "the rig is drawn in full where it ended" {
  scene = each(corner_scene(), shaped_corner_scene())
  yard = yard_file.parse(scene.text())
  run = parked_run(yard)
  solid = draw(yard, run).cut_text(`<g opacity="1">`).1 else panic("no rig is drawn in full")
  outlines = solid.lines().filter(line => line.starts_with("<polygon"))
  for unit, body in scene.bodies(run.ticks[run.ticks.size - 1].pose) {
    for corner in body.corners() {
      expect is_near(corner, points_of(outlines[unit], scene.size.1), 0.1)
    }
  }
}

test "the windshield stays inside a short, wide cab" {
  yard = yard_file.parse(corner_scene().text() + "body 0 0 0 500")
  corners = windshield(yard.rig, yard.rig.axles(yard.start)[0]).corners()
  expect corners.all(corner => 400 * mm <= corner.x <= 500 * mm)
}

// A pin has no area to fill, and SVG only strokes a shape of no length if its lines have caps.
test "every box shows where the model has it, even a pin" (seed: u32) {
  var rng = random.new(seed)
  scene = Scene { ..corner_scene(), boxes: [draw_box(edit rng, 1200.0, 900.0, 300)] }
  lines = draw(yard_file.parse(scene.text()), none).lines()
  [shape] = lines.filter(line => line.contains(`fill="#6f7780"`)) else panic("it isn't drawn once")

  box = scene.boxes[0]
  for (ahead, left) in [(-0.5, -0.5), (-0.5, 0.5), (0.5, -0.5), (0.5, 0.5)] {
    corner = box.center.moved(ahead * box.length, left * box.width)
    expect is_near(corner, points_of(shape, scene.size.1), 0.1)
  }

  expect box.length > 0.0 or lines[0].contains(`stroke-linecap="round"`)
}

test "each bar is drawn from its hitch to its body, under the units" {
  yard = yard_file.parse(corner_scene().text() + "coupling 1 40\nbody 1 -70 15 60")
  solid = draw(yard, none).cut_text(`<g opacity="1">`).1 else panic("no rig is drawn in full")
  expect solid.count("<line") == 2 and solid.starts_with("""

    <line x1="360.0" y1="500.0" x2="385.0" y2="500.0" stroke="#22262a"/>
    <line x1="290.0" y1="500.0" x2="360.0" y2="500.0" stroke="#22262a"/>
    """)
}
