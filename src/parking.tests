import random { Rng }
import tasks
import ./model {
  Outline, Rectangle, Scene, Spot, draw, draw_box, draw_coupling, in_degrees, in_millimeters,
}
import ./samples
import ./yard_file
import ./units

const little = 1 << 20  // This is a 64th of the default budget.
const plenty = 8 << 20
const corner = "size 1600 1200\ntractor 100 60\ntrailers 180\nstart 300 700 0\nbay 700 50 90\n"

fn verdict_for(text: Str, budget: Size = plenty) -> Verdict {
  park(yard_file.parse(text), budget).verdict
}

test "a rig backs around a corner" {
  expect verdict_for(corner + "box 500 200 200 400\nbox 900 200 200 400") is :parked(_)
}

test "a rig that's lined up just backs in" {
  :parked(run) = verdict_for(corner.replace("300 700 0", "700 900 90")) else panic("not parked")
  expect run.ticks.all(truck => truck.motor <= 0)
}

test "a rig that's lined up 7.5 meters away backs in at the first try" {
  alley = "size 12000 1000\ntractor 100 60\ntrailers 180 160\nstart 8000 500 0\nbay 100 500 0"
  result = park(yard_file.parse(alley), plenty)
  expect result.verdict is :parked(_) and result.effort.routes == 1
}

test "a rig that could drive straight forward onto the mark still backs in" {
  behind = corner.replace("300 700 0", "700 300 90").replace("700 50 90", "700 500 90")
  :parked(run) = verdict_for(behind) else panic("not parked")
  expect ends_in_reverse(run)

  // With a wall at the parked rig's nose, the only way in is forward.
  expect verdict_for(behind + "box 700 820 1600 10") is :no_route_found
}

fn ends_in_reverse(run: Run) -> Bool {
  run.ticks.last_where(truck => truck.motor != 0) is some(truck) and truck.motor < 0
}

test "a rig that's already parked stays where it is, and needs no memory" {
  :parked(run) = verdict_for(corner.replace("300 700 0", "700 245 90"), 0) else {
    panic("not parked")
  }

  expect run.ticks.all(truck => truck.pose == run.ticks[0].pose)
}

test "a bay can be hard against the table's edge" {
  expect verdict_for(corner.replace("700 50 90", "700 0 90")) is :parked(_)
}

test "a wider tolerance doesn't take the plan away from the mark" {
  yard = yard_file.parse(corner + "box 700 600 40 40\ntolerance {each(10, 120, 400, 700)} 3")
  :parked(run) = park(yard, plenty).verdict else panic("not parked")
  expect in_millimeters(yard.miss(run.ticks[run.ticks.size - 1].pose).0) < 15.0
}

test "a mark can be past the table's edge, by most of the tolerance" {
  expect verdict_for(corner.replace("700 50 90", "700 -12 90") + "tolerance 20 3") is :parked(_)
}

test "a bay that the straight rig doesn't fit in isn't searched for" {
  expect verdict_for(corner + "box 700 300 10 10") is :no_room_in_bay
}

test "with too little memory, a yard that can be parked in is only ever out of memory" {
  expect verdict_for(corner, each(0, 1, 5000, 9000, 12_345)) is :out_of_memory
}

// This measures what's really allocated, and not what the search counts. A wall keeps the trees
// apart, so the search goes on from grid to grid, and has to let go of each before the next.
test "the searches together never hold much more than the budget" {
  budget = each(1 << 20, 3 << 20)
  yard = yard_file.parse(corner + "box 700 500 1600 1")
  effort = tasks.isolated(limits: tasks.Limits { memory: budget + (16 << 10) }, () => {
    park(yard, budget).effort
  })

  expect budget - 100 < effort.bytes <= budget
}

// The rig has a short lane to move in, and then an alley with 2 mm to spare on each side.
test "a rig that's lined up backs down a long, tight alley" {
  lane = "size 8600 100\ntractor 100 60\ntrailers 180\nstart 8400 50 0\nbay 50 50 0\n"
  expect verdict_for(lane + "box 4000 0 8000 36\nbox 4000 100 8000 36") is :parked(_)
}

test "a rig that's boxed in has no route" {
  cage = "box 260 780 460 10\nbox 260 620 460 10\nbox 60 700 10 90\nbox 460 700 10 90"
  expect verdict_for(corner + cage) is :no_route_found
}

// The first trailer's hitch is as far ahead of its axle as the second trailer is long.
test "a rig that no steering can hold in reverse is safe, even if it doesn't park" {
  var scene = samples.corner_scene()
  scene.lengths = [160.0, 160.0, 40.0]
  scene.couplings[1] = each(-40.0, -39.999)
  _ = parks_by_the_rules(scene)
}

// The rig's heading passes through 0 in the first yard, and through 180 in the second.
test "a yard is no harder for facing along the x axis" {
  table = "size 1500 400\ntractor 100 60\ntrailers 180\n"
  :parked(east) = verdict_for(table + "start 1300 221 -3\nbay 50 162 0") else panic("not parked")
  :parked(west) = verdict_for(table + "start 200 179 177\nbay 1450 238 180") else {
    panic("not parked")
  }

  expect east.ticks.size < west.ticks.size * 12 / 10
}

// At x = 2847 the post is just ahead of the drawbar, which sweeps over it if the rig pulls away. At
// 2810 it's just behind.
test "a drawbar doesn't pass through a thin post" {
  (top_speed, side) = (each(100.0, 400.0, 500.0), each(0.0, 1.0))
  x = each(2847.0, 2810.0)
  post = Rectangle { center: Spot { x, y: 3038.0, heading: 0.0 }, length: side, width: side }

  scene = Scene {
    size: (7000.0, 5000.0),
    width: 185.0,
    lengths: [340.0, 430.0],
    outlines: Map.of_pairs([
      (0, Outline { front: 100.0, rear: 60.0, width: 185.0 }),
      (1, Outline { front: -300.0, rear: 100.0, width: 185.0 }),
    ]),
    couplings: Map.of_pairs([(1, 150.0)]),
    start: Spot { x: 3000.0, y: 3000.0, heading: 0.0 },
    hitches: [50.0],
    bay: Spot { x: 5500.0, y: 100.0, heading: 90.0 },
    boxes: [post],
    tolerance: (15.0, 3.0),
    top_speed,
  }

  match verdict_for(scene.text()) {
    :parked(run) => for i in 1..run.ticks.size {
      expect scene.clearance_between(run.ticks[i - 1].pose, run.ticks[i].pose) > 0.0
    }
    verdict => expect verdict is :no_route_found and x == 2847.0
  }
}

// The rig starts side on to a bay in the corner, so it has to pull out among the pins.
fn pinned_scene(edit rng: Rng) -> Scene {
  Scene {
    size: (2000.0, 1500.0),
    width: 60.0,
    lengths: List.filled_by(rng.between(2, 4), _ => draw(edit rng, 100, 180)),
    start: Spot { x: 650.0, y: draw(edit rng, 700, 1200), heading: draw(edit rng, -15, 15) },
    bay: Spot { x: 400.0, y: 20.0, heading: 90.0 },
    boxes: List.filled_by(8, _ => draw_pin(edit rng)),
    trim: draw(edit rng, -3, 3),
    slip: draw(edit rng, 0, 10),
  }
}

fn draw_pin(edit rng: Rng) -> Rectangle {
  center = Spot { x: draw(edit rng, 800, 2000), y: draw(edit rng, 0, 1500), heading: 0.0 }
  Rectangle { center, length: 0.0, width: 0.0 }
}

// A rig with one trailer can start facing any way. The longer it is, the more nearly it starts in
// line with the bay, since its searches are slow.
fn scattered_scene(edit rng: Rng, trailer_count: Int) -> Scene {
  lengths = List.filled_by(trailer_count + 1, _ => draw(edit rng, 100, 180))
  bay = Spot { x: 1000.0, y: 250.0, heading: draw(edit rng, 70, 110) }
  turn = [180, 90, 30, 15, 8][trailer_count - 1]
  bend = draw(edit rng, -turn, turn)
  ahead = lengths.sum() + draw(edit rng, 400, 700)
  start = Spot { ..bay.moved(ahead, bend.clamp(-30.0, 30.0) * 5.0), heading: bay.heading + bend }
  width = draw(edit rng, 40, 70)

  // The bay has a wall on each side.
  var boxes = List<Rectangle>()
  for side in [-1.0, 1.0] {
    boxes.push(Rectangle {
      center: bay.moved(60.0, side * (width + 20.0)),
      length: 160.0,
      width: 20.0,
    })
  }

  var scene = Scene {
    size: (2000.0, 2400.0),
    width,
    lengths,
    start,
    bay,
    boxes,
    tolerance: (draw(edit rng, 6, 15), draw(edit rng, 2, 5)),
    lock: draw(edit rng, 25, 45),
    servo_speed: draw(edit rng, 15, 200),
    hitch_limit: draw(edit rng, 40, 90),
    sensor_step: draw(edit rng, 1, 30) / 10.0,
    trim: draw(edit rng, -3, 3),
    slip: draw(edit rng, 0, 10),
  }

  // The other boxes can be anywhere, except where the rig starts and ends.
  ends = [start, bay.moved(width / 4.0 + lengths[1..].sum())].map(spot => spot.straight_pose())
  while scene.boxes.size < 10 {
    box = draw_box(edit rng, draw(edit rng, 0, 2000), draw(edit rng, 0, 2400), 300)
    if ends.all(pose => Scene { ..scene, boxes: [box] }.clearance(pose) > 10.0) {
      scene.boxes.push(box)
    }
  }

  scene
}

// The same, with a body for each unit and any coupling. Each trailer either rides over the unit in
// front, or is on a drawbar with 20 to 50 mm between the bodies.
fn real_scene(edit rng: Rng, trailer_count: Int) -> Scene {
  loop {
    var scene = scattered_scene(edit rng, trailer_count)
    for unit in 0..=trailer_count {
      var front = draw(edit rng, 0, 30)
      if unit > 0 {
        scene.couplings[unit] = draw_coupling(edit rng, scene.lengths, unit)
        touching = scene.coupling(unit) - scene.outline(unit - 1).rear
        front += touching - if rng.chance(0.5) { 0.0 } else { 50.0 }
      }

      width = scene.width + draw(edit rng, -15, 5)
      scene.outlines[unit] = Outline { front, rear: draw(edit rng, 0, 50), width }
    }

    // The couplings and the tail have moved the parked tractor, so the start moves as far.
    plain = Scene { ..scene, outlines: Map(), couplings: Map() }
    scene.start = scene.start.moved(plain.parked().offset_of(scene.parked()).0)
    is_allowed = scene.outlines.all((unit, body) => body.front >= -scene.lengths[unit])
    ends = [scene.start, scene.parked()].map(spot => spot.straight_pose())
    if is_allowed and ends.all(pose => scene.clearance(pose) > 10.0) { return scene }
  }
}

// Returns true if a meter straight ahead touches nothing, and keeps every hitch a tenth short of
// its limit.
fn can_pull_ahead(scene: Scene) -> Bool {
  yard = yard_file.parse(scene.text()) catch _ { return false }
  samples.leg_from(yard.rig, yard.start, :forward, [(0, 1000)]).waypoints.all(waypoint => {
    scene.clearance(waypoint.pose) > 20.0
      and waypoint.pose.hitches.all(hitch => in_degrees(hitch).abs() < scene.hitch_limit * 0.9)
  })
}

// Every hitch is well bent, and mostly the same way, which is what makes a bend grow.
fn bent_scene(edit rng: Rng, trailer_count: Int) -> Scene {
  loop {
    (limit, side) = (rng.between(40, 70), [-1.0, 1.0][rng.below(2)])
    var scene = Scene {
      size: (3000.0, 2400.0),
      width: 60.0,
      lengths: List.filled_by(trailer_count + 1, _ => draw(edit rng, 100, 200)),
      start: Spot { x: draw(edit rng, 700, 1500), y: 1400.0, heading: draw(edit rng, -30, 30) },
      bay: Spot { x: 1500.0, y: 100.0, heading: 90.0 },
      hitch_limit: F64(limit),
    }

    for unit in 1..=trailer_count {
      bend = draw(edit rng, limit * 2 / 3, limit * 9 / 10)
      scene.hitches.push(if rng.chance(0.8) { side * bend } else { -side * bend })
      if rng.chance(0.3) {
        scene.couplings[unit] = 45.0
        scene.outlines[unit] = Outline { front: -70.0, rear: 15.0, width: 60.0 }
      }
    }

    if can_pull_ahead(scene) { return scene }
  }
}

// The rig starts facing any way, in the middle of an empty table.
fn open_scene(edit rng: Rng, side: Int, lengths: List<F64>, lock: F64) -> Scene {
  (x, y) = (draw(edit rng, side / 3, side * 2 / 3), draw(edit rng, side / 3, side * 2 / 3))
  Scene {
    size: (F64(side), F64(side)),
    width: 60.0,
    lengths,
    start: Spot { x, y, heading: draw(edit rng, -180, 180) },
    bay: Spot { x: F64(side / 2), y: 100.0, heading: 90.0 },
    lock,
  }
}

// Returns true if the rig parked. It may give up, but it mustn't be wrong.
fn parks_by_the_rules(scene: Scene, budget: Size = little) -> Bool {
  :parked(run) = park(yard_file.parse(scene.text()), budget).verdict else return false
  (first, last) = (run.ticks[0], run.ticks[run.ticks.size - 1])
  start = scene.axles(first.pose)
  expect start[0].distance_to(scene.start) < 0.001 and first.steering == 0
  expect start[0].heading == scene.start.heading
  for i in 1..start.size {
    expect start[i - 1].heading - start[i].heading == (scene.hitches.get(i - 1) else 0.0)
  }

  for i, truck in run.ticks {
    gap = scene.clearance(truck.pose)
    expect gap > 0.0
    expect truck.pose.hitches.all(hitch => in_degrees(hitch).abs() < scene.hitch_limit)
    if i == 0 { continue }
    check_tick(scene, run.ticks[i - 1], truck)

    // No part of these rigs goes this far in a tick.
    if gap < 15.0 {
      expect scene.clearance_between(run.ticks[i - 1].pose, truck.pose) > 0.0
    }
  }

  (distance, angle) = scene.miss(last.pose)
  expect distance < scene.tolerance.0 + 0.01 and angle < scene.tolerance.1 + 0.01
  expect last.motor == 0 and ends_in_reverse(run)
  true
}

fn check_tick(scene: Scene, before: Truck, after: Truck) {
  expect in_degrees(after.steering).abs() <= scene.lock
  expect in_degrees(after.steering - before.steering).abs() <= scene.servo_speed / 100.0

  // The tractor goes as far as its tires take it, at up to its top speed, and turns as it's
  // steered.
  (from, to) = (scene.axles(before.pose), scene.axles(after.pose))
  travel = in_millimeters(after.motor) * (1.0 - scene.slip / 100.0)
  turn = travel * in_degrees(after.steering).to_radians().tan() / scene.lengths[0]
  expect travel.abs() <= scene.top_speed / 100.0
  expect (from[0].offset_of(to[0]).0 - travel).abs() < 0.003
  expect ((to[0].heading - from[0].heading).to_radians() - turn).abs() < 0.00002

  // No wheel slides sideways. On a curve, an axle's step is along its heading at the step's middle.
  for unit, axle in from {
    halfway = Spot { ..axle, heading: (axle.heading + to[unit].heading) / 2.0 }
    expect halfway.offset_of(to[unit]).1.abs() < 0.01
  }

  if travel < 0.0 {
    for hitch in after.pose.hitches {
      reading = ((in_degrees(hitch) / scene.sensor_step).floor() + 0.5) * scene.sensor_step
      expect reading.abs() < scene.hitch_limit
    }
  }
}

// Any one yard may have no plan, but one of the first few has to.
fn expect_one_to_park(next_scene: fn() -> Scene) {
  for _ in 0..40 {
    scene = next_scene()
    if scene.clearance(scene.start.straight_pose()) > 0.1 and parks_by_the_rules(scene) { return }
  }

  panic("nothing parked")
}

fn count_parked(count: Int, budget: Size, next_scene: fn() -> Scene) -> Int {
  var parked = 0
  for _ in 0..count { parked += Int(parks_by_the_rules(next_scene(), budget)) }
  parked
}

test "among scattered pins or boxes, a rig parks, and by the rules" (seed: u32) {
  set_time_limit(120s)
  var rng = random.new(seed)
  (has_pins, trailer_count) = (rng.chance(0.5), rng.between(1, 5))
  expect_one_to_park(() => {
    if has_pins { pinned_scene(edit rng) } else { scattered_scene(edit rng, trailer_count) }
  })
}

test "a rig with true bodies and couplings parks, and by the rules" (seed: u32) {
  set_time_limit(120s)
  var rng = random.new(seed)
  trailer_count = rng.between(1, 3)
  expect_one_to_park(() => real_scene(edit rng, trailer_count))
}

test "a rig with any top speed parks, and by the rules" (seed: u32) {
  set_time_limit(120s)
  var rng = random.new(seed)
  (trailer_count, top_speed) = (rng.between(1, 3), draw(edit rng, 20, 500))
  expect_one_to_park(() => Scene { ..real_scene(edit rng, trailer_count), top_speed })
}

// Today 12, 12, 12, 10 and 9 of the 12 park.
test "among scattered boxes, most rigs park" {
  set_time_limit(120s)
  var rng = random.new(1)
  (trailer_count, fewest) = each((1, 11), (2, 11), (3, 11), (4, 8), (5, 6))
  expect count_parked(12, little, () => scattered_scene(edit rng, trailer_count)) >= fewest
}

// Today 11, 12, 12, 11 and 10 of the 12 park.
test "among scattered boxes, most rigs with true bodies and couplings park" {
  set_time_limit(120s)
  var rng = random.new(1)
  (trailer_count, fewest) = each((1, 11), (2, 11), (3, 11), (4, 8), (5, 6))
  expect count_parked(12, little, () => real_scene(edit rng, trailer_count)) >= fewest
}

test "among scattered boxes, nearly every rig parks at the lowest and highest speeds" {
  set_time_limit(120s)
  var rng = random.new(1)
  (top_speed, trailer_count) = (each(20.0, 500.0), each(1..=3))
  parked =
    count_parked(12, little, () => Scene { ..scattered_scene(edit rng, trailer_count), top_speed })
  expect parked >= 11
}

test "nearly every rig that starts bent parks, if it can pull ahead" {
  set_time_limit(120s)
  var rng = random.new(1)
  (trailer_count, count) = each((1, 10), (2, 30), (3, 20))
  expect count_parked(count, plenty, () => bent_scene(edit rng, trailer_count)) >= count - 1
}

test "with little lock, a short rig parks from nearly anywhere on an empty table" {
  set_time_limit(120s)
  var rng = random.new(1)
  lock = each(10.0, 15.0)
  expect count_parked(20, plenty, () => open_scene(edit rng, 4000, [100.0, 100.0], lock)) >= 19
}

// The table is sized to the rig's turning circle.
test "nearly every rig parks on an empty table, however widely it turns" {
  set_time_limit(120s)
  var rng = random.new(1)
  parked = count_parked(30, plenty, () => {
    lengths: List<F64> = [draw(edit rng, 60, 300), draw(edit rng, 60, 150)]
    lock = draw(edit rng, 10, 30)
    side = units.nearest(8.0 * lengths[0] / lock.to_radians().tan()) + 1000
    open_scene(edit rng, side, lengths, lock)
  })

  expect parked >= 29
}
