import random { Rng }
import ./model {
  Outline, Rectangle, Scene, Spot, draw, draw_box, draw_coupling, in_degrees, in_millimeters,
}
import ./samples { point }
import ./yard_file

fn post(x: Int, y: Int) -> Block { Block(point(x, y), Direction.of(0), mm, mm) }

// The rig covers x from 635 to 1115, and y from 470 to 530.
fn sample(obstacles: List<Block> = []) -> Yard {
  Yard {
    size: point(2000, 1000),
    obstacles,
    rig: Rig { width: 60 * mm, lengths: [100 * mm, 200 * mm, 150 * mm] },
    start: Pose { at: point(1000, 500), heading: 0 },
    bay: Bay { at: point(635, 500), heading: 0 },
  }
}

test "a post against any unit's side is in the way" {
  x = each(640, 900, 1110)
  expect not sample([post(9, 9), post(x, 531)]).is_clear_at(sample().start)
  expect sample([post(9, 9), post(x, 532)]).is_clear_at(sample().start)
  expect not sample([post(x, 532)]).is_clear_at(sample().start, margin: mm)
}

test "the table's edges are in the way" {
  for (x, y) in [(365, 500), (1885, 500), (1000, 30), (1000, 970)] {
    expect not sample().is_clear_at(Pose { at: point(x, y), heading: 0 })
  }

  for (x, y) in [(366, 31), (1884, 969)] {
    expect sample().is_clear_at(Pose { at: point(x, y), heading: 0 })
  }
}

// The tractor's bar goes from x = 985 to the hitch at 950, and the trailer's from there to 850.
fn drawbar_yard(obstacles: List<Block> = []) -> Yard {
  var yard = sample(obstacles)
  yard.rig.couplings[0] = 50 * mm
  yard.rig.shapes[1] = rig.Shape { front: -100 * mm, rear: 15 * mm, width: 60 * mm }
  yard
}

test "a post is in the way of either unit's bar, but not if it's beside one" {
  (x, start) = (each(860, 940, 960, 980), sample().start)
  expect not drawbar_yard([post(x, 501)]).is_clear_at(start)
  expect drawbar_yard([post(x, 502)]).is_clear_at(start)
  expect not drawbar_yard([post(x, 502)]).is_clear_at(start, margin: mm)
}

test "a bar has to stay on the table, even if both its bodies are on it" {
  pose = Pose { at: point(1000, 35), heading: 45 * degree, hitches: [90 * degree, 0, 0, 0, 0] }
  expect drawbar_yard().rig
    .body(0, drawbar_yard().rig.axles(pose)[0], 0)
    .is_within(point(2000, 1000))
  expect not drawbar_yard().is_clear_at(pose)
  expect drawbar_yard().is_clear_at(Pose { ..pose, at: point(1000, 36) })
}

test "a bar may pass under any unit" {
  var yard = drawbar_yard()
  yard.rig.shapes[0] = rig.Shape { front: 0, rear: 140 * mm, width: 60 * mm }
  yard.rig.shapes[2] = rig.Shape { front: 105 * mm, rear: 0, width: 60 * mm }
  expect yard.is_clear_at(yard.start)
}

test "hitched bodies that are apart when straight stay apart, and others ride over each other" {
  var yard = sample()
  yard.rig.couplings[1] = 40 * mm
  bent = Pose { ..yard.start, hitches: [50 * degree, each(-25, 25) * degree, 0, 0, 0] }
  expect yard.is_clear_at(yard.start) and not yard.is_clear_at(bent)

  // Each body overhangs by 15 mm, so this is where they come to touch.
  yard.rig.couplings[1] = 30 * mm + 1
  expect not yard.is_clear_at(bent)
  yard.rig.couplings[1] = 30 * mm
  expect yard.is_clear_at(yard.start) and yard.is_clear_at(bent)
}

test "units that aren't hitched never ride over each other" {
  var yard = sample()
  yard.rig.shapes[2] = rig.Shape { front: 184 * mm, rear: 0, width: 60 * mm }
  expect yard.is_clear_at(yard.start)
  yard.rig.shapes[2] = rig.Shape { front: 185 * mm, rear: 0, width: 60 * mm }
  expect not yard.is_clear_at(yard.start)
}

test "a rig can't curl into itself" {
  yard = Yard { ..sample(), rig: Rig { width: 60 * mm, lengths: List.filled(6, 100 * mm) } }
  expect yard.is_clear_at(Pose { ..yard.start, hitches: [40 * degree; 5] })
  expect not yard.is_clear_at(Pose { ..yard.start, hitches: [60 * degree; 5] })
}

test "a rig's trailers can't touch each other, far from the tractor" {
  lengths: rig.Lengths = [100 * mm, 500 * mm, 100 * mm, 100 * mm, 100 * mm, 100 * mm]
  yard = Yard { ..sample(), rig: Rig { width: 60 * mm, lengths } }
  side = each(-1, 1) * degree
  expect yard.is_clear_at(Pose { ..yard.start, hitches: [0, 0, 60 * side, 60 * side, 60 * side] })
  expect not yard.is_clear_at(Pose {
    ..yard.start,
    hitches: [0, 0, 85 * side, 85 * side, 85 * side],
  })
}

test "a rig is parked if its tail is near enough and straight enough" {
  yard = sample()
  expect yard.is_parked(Pose { at: point(1006, 508), heading: 360 * degree })
  expect not yard.is_parked(Pose { at: point(1007, 508), heading: 0 })
  expect yard.is_parked(yard.rig.straight_from(yard.bay.at, -3 * degree))
  expect not yard.is_parked(yard.rig.straight_from(yard.bay.at, -4 * degree))
}

test "a plan stops short of a dock" {
  expect sample().target().at == point(1000, 500)

  // It first fits 0.1 mm short, and goes on by half of the 9.9 mm that are left.
  expect sample([post(634, 500)]).target().at == Point { x: 1_005_050, y: 500 * mm }
}

test "the mark is for the true tail, and the room that's left behind it goes by the rig's width" {
  var yard = Yard { ..sample(), tolerance: Tolerance { distance: 100 * mm } }
  yard.rig.shapes[2] = rig.Shape { front: 0, rear: 250 * mm, width: 200 * mm }
  expect yard.target().at == point(1235, 500) and yard.miss(yard.target()) == (0, 0)
  expect Yard { ..yard, obstacles: [post(633, 500)] }.target().at == point(1250, 500)
}

// Any rig of plain units, with a few boxes. It starts out of their way, on a table that's wide
// enough for it, and the poses that are tried are among the boxes at the other end.
fn any_scene(edit rng: Rng) -> Scene {
  longest = [200, 2000][rng.below(2)]
  lengths = List.filled_by(rng.between(2, 6), _ => draw(edit rng, 40, longest))
  boxes = List.filled_by(rng.below(4), _ => {
    draw_box(edit rng, draw(edit rng, 0, 5 * longest), draw(edit rng, 0, 5 * longest), longest)
  })

  Scene {
    size: (20_000.0, 20_000.0),
    width: draw(edit rng, 20, longest / 4),
    lengths,
    start: Spot { x: 15_000.0, y: 19_000.0, heading: 0.0 },
    bay: Spot { x: 5000.0, y: 5000.0, heading: draw(edit rng, -360, 360) },
    boxes,
  }
}

// Half of these are plain, and the rest have any bodies and couplings that are allowed.
fn any_shaped_scene(edit rng: Rng) -> Scene {
  var scene = any_scene(edit rng)
  if rng.chance(0.5) { return scene }
  reach = [20, 200, 2000][rng.below(3)]
  for unit, length in scene.lengths {
    if unit > 0 {
      scene.couplings[unit] = draw_coupling(edit rng, scene.lengths, unit)
    }

    if rng.chance(0.25) { continue }
    least_front = if unit == 0 { 0 } else { -units.nearest(length) }
    scene.outlines[unit] = Outline {
      front: draw(edit rng, least_front, reach),
      rear: draw(edit rng, 0, reach),
      width: draw(edit rng, 20, 500),
    }
  }

  scene
}

// The tractor is somewhere in a square whose corner is the table's.
fn any_pose(edit rng: Rng, yard: Yard, side: Int) -> Pose {
  var hitches = [0; rig.max_trailers]
  bend = rng.between(-60, 60)
  for i in 0..yard.rig.trailer_count() {
    hitches[i] = rng.between((bend - 30) * degree, (bend + 30) * degree)
  }

  at = Point { x: rng.below(side), y: rng.below(side) }
  Pose { at, heading: rng.between(-720 * degree, 720 * degree), hitches }
}

// Sines are rounded to 1 part in 65,536, so a long rig's outline is a little out.
fn rounding_of(scene: Scene) -> F64 {
  longest_overhang = scene.outlines.map((_, body) => max(body.front, body.rear)).max() else 0.0
  chain = scene.lengths.sum() + scene.couplings.values().sum(offset => offset.abs())
  0.01 + (chain + longest_overhang + 2000.0) / 20_000.0
}

test "a pose is clear if the model finds a gap, and not if it finds an overlap" (seed: u32) {
  var rng = random.new(seed), clear = 0, blocked = 0
  while clear < 20 or blocked < 20 {
    scene = any_shaped_scene(edit rng)
    yard = yard_file.parse(scene.text()) catch _ {
      expect scene.clearance(scene.start.straight_pose()) < rounding_of(scene)
      continue
    }

    for _ in 0..20 {
      pose = any_pose(edit rng, yard, 5 * yard.rig.mean_length())
      gap = scene.clearance(pose)
      if gap.abs() < rounding_of(scene) { continue }
      expect yard.is_clear_at(pose) == (gap > 0.0)
      if gap > 0.0 { clear += 1 } else { blocked += 1 }
    }
  }
}

// A wall of any length and slant overlaps one corner of one body or bar, by 3 micrometers.
test "however slightly the model finds an overlap, the pose isn't clear" (seed: u32) {
  var rng = random.new(seed)
  for _ in 0..20 {
    var scene = Scene { ..any_shaped_scene(edit rng), boxes: [] }
    empty = yard_file.parse(scene.text()) catch _ { continue }  // It's too wide for its lengths.
    pose = any_pose(edit rng, empty, 15_000 * mm)

    parts = scene.bodies(pose) + scene.bars(pose)
    part = parts[rng.below(parts.size)]
    (end, side) = ([-1.0, 1.0][rng.below(2)], [-1.0, 1.0][rng.below(2)])
    corner = part.center.moved(end * part.length / 2.0, side * part.width / 2.0)
    outward = Spot {
      ..corner,
      heading: corner.heading + side * (90.0 - end * draw(edit rng, 0, 90)),
    }

    span = draw(edit rng, 1, [100, 40_000][rng.below(2)])
    center = outward.moved(4.997, span * draw(edit rng, -49, 49) / 100.0)
    scene.boxes = [
      Rectangle {
        center: Spot { ..center, heading: center.heading % 360.0 },
        length: 10.0,
        width: span,
      },
    ]

    // The wall may be out of range, or in the way of the start.
    yard = yard_file.parse(scene.text()) catch _ { continue }
    expect scene.clearance(pose) < 0.0 and not yard.is_clear_at(pose)
  }
}

test "it measures the same miss as the model" (seed: u32) {
  var rng = random.new(seed)
  var scene = Scene { ..any_scene(edit rng), width: 20.0 }
  last = Outline { front: 0.0, rear: draw(edit rng, 0, 2000), width: 20.0 }
  if rng.chance(0.5) { scene.outlines[scene.lengths.size - 1] = last }
  yard = yard_file.parse(scene.text())
  pose = any_pose(edit rng, yard, 10_000 * mm)
  ((distance, angle), expected) = (yard.miss(pose), scene.miss(pose))
  expect (in_millimeters(distance) - expected.0).abs() < rounding_of(scene)
  expect (in_degrees(angle) - expected.1).abs() < 0.001
}

test "it measures the same length and tail as the model, to a micrometer" (seed: u32) {
  var rng = random.new(seed)
  for _ in 0..20 {
    scene = any_shaped_scene(edit rng)

    // Its bodies are in each other's way.
    yard = yard_file.parse(scene.text()) catch _ { continue }
    pose = any_pose(edit rng, yard, 10_000 * mm)
    (tail, expected) = (yard.rig.exact_tail(pose), scene.tail(pose))
    expect (in_millimeters(tail.x) - expected.x).abs() < 0.001
    expect (in_millimeters(tail.y) - expected.y).abs() < 0.001

    nose = scene.start.moved(scene.lengths[0] + scene.outline(0).front)
    expect (in_millimeters(yard.rig.length()) - nose.distance_to(scene.tail(yard.start))).abs()
      < 0.001
  }
}

// The model slides the straight rig along the bay's line, among boxes that are near both its ends.
test "if the rig fits in line with the mark, a plan aims for such a place" (seed: u32) {
  var rng = random.new(seed)
  for _ in 0..20 {
    var scene = Scene { ..any_scene(edit rng), width: draw(edit rng, 20, 70) }
    (tolerance, length) = (draw(edit rng, 1, [20, 1000][rng.below(2)]), scene.lengths.sum())
    scene.tolerance = (tolerance, 3.0)
    scene.boxes = [0.0, length + scene.width / 2.0].map(end => {
      spot = scene.bay.moved(end + tolerance * draw(edit rng, -100, 150) / 100.0)
      draw_box(edit rng, spot.x, spot.y, 40)
    })

    yard = yard_file.parse(scene.text())
    tractor = scene.bay.moved(scene.width / 4.0 + scene.lengths[1..].sum())
    gaps = [0.0, 0.3, 0.6, 0.9].map(share => {
      scene.clearance(tractor.moved(share * tolerance).straight_pose())
    })

    if gaps.any(gap => gap > 2.0 * rounding_of(scene)) {
      expect yard.is_clear_at(yard.target())
      expect scene.miss(yard.target()).0 < tolerance + rounding_of(scene)
    }

    // It only stops short of a mark that it fits on to leave a little room behind it.
    if gaps[0] > 2.0 * rounding_of(scene) {
      expect scene.miss(yard.target()).0 < scene.width / 4.0 + rounding_of(scene)
    }
  }
}
