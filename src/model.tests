// A plain model of a yard, in floats and from README.md's words. It shares nothing with the code
// that reads a yard or judges a run. Lengths are in millimeters, and angles in degrees.
import random { Rng }
import ./rig { Pose }
import ./units { Point, nearest }

pub data Spot { x: F64, y: F64, heading: F64 }

pub fn Spot.moved(self, ahead: F64, left: F64 = 0.0) -> Spot {
  (cos, sin) = (@heading.to_radians().cos(), @heading.to_radians().sin())
  Spot { x: @x + ahead * cos - left * sin, y: @y + ahead * sin + left * cos, heading: @heading }
}

// Returns how far the other spot is ahead of this one, and to its left.
pub fn Spot.offset_of(self, other: Spot) -> (F64, F64) {
  (cos, sin) = (@heading.to_radians().cos(), @heading.to_radians().sin())
  (dx, dy) = (other.x - @x, other.y - @y)
  (dx * cos + dy * sin, dy * cos - dx * sin)
}

pub fn Spot.distance_to(self, other: Spot) -> F64 { (other.x - @x).hypot(other.y - @y) }

fn Spot.text(self) -> Text { "{@x} {@y} {@heading}" }

pub data Rectangle { center: Spot, length: F64, width: F64 }

pub fn Rectangle.corners(self) -> List<Spot> {
  [(-0.5, -0.5), (-0.5, 0.5), (0.5, -0.5), (0.5, 0.5)].map(
    ((ahead, left)) => @center.moved(ahead * @length, left * @width)
  )
}

// Returns how far all of the other's corners are outside one of this one's sides.
fn Rectangle.gap_outside(self, other: Rectangle) -> F64 {
  var gaps = [F64.infinity(); 4]
  for corner in other.corners() {
    (ahead, left) = @center.offset_of(corner)
    for side, gap in [ahead, -ahead, left, -left] {
      gaps[side] = min(gaps[side], gap - (if side < 2 { @length } else { @width }) / 2.0)
    }
  }

  max(max(gaps[0], gaps[1]), max(gaps[2], gaps[3]))
}

// It's negative if they overlap.
fn gap_between(a: Rectangle, b: Rectangle) -> F64 { max(a.gap_outside(b), b.gap_outside(a)) }

pub data Outline { front: F64, rear: F64, width: F64 }

// The defaults are README.md's.
pub data Scene {
  size: (F64, F64),
  width: F64,
  lengths: List<F64>,
  outlines: Map<Int, Outline> = Map(),
  couplings: Map<Int, F64> = Map(),
  start: Spot,
  hitches: List<F64> = [],  // at the start
  bay: Spot,
  boxes: List<Rectangle> = [],
  tolerance: (F64, F64) = (10.0, 3.0),
  top_speed: F64 = 100.0,
  lock: F64 = 35.0,
  servo_speed: F64 = 40.0,
  hitch_limit: F64 = 60.0,
  sensor_step: F64 = 2.0,
  trim: F64 = 1.0,
  slip: F64 = 3.0,
}

// Returns the scene as a yard's file.
pub fn Scene.text(self) -> Text {
  boxes = @boxes.map(box => {
    "box {box.center.x} {box.center.y} {box.length} {box.width} {box.center.heading}"
  })

  bodies = @outlines.map((unit, body) => "body {unit} {body.front} {body.rear} {body.width}")

  """
    size {@size.0} {@size.1}
    tractor {@lengths[0]} {@width}
    trailers {@lengths[1..].map(length => "{length}").join(" ")}
    start {@start.text()} {@hitches.map(hitch => "{hitch}").join(" ")}
    bay {@bay.text()}
    tolerance {@tolerance.0} {@tolerance.1}
    speed {@top_speed}
    servo {@lock} {@servo_speed}
    hitch {@hitch_limit} {@sensor_step}
    flaws {@trim} {@slip}
    {bodies.join("\n")}
    {@couplings.map((unit, offset) => "coupling {unit} {offset}").join("\n")}
    {boxes.join("\n")}
    """
}

pub fn in_millimeters(length: Int) -> F64 { F64(length) / 1000.0 }
pub fn in_degrees(angle: Int) -> F64 { F64(angle) / 1_048_576.0 }

// Returns the pose of a straight rig whose tractor is here.
pub fn Spot.straight_pose(self) -> Pose {
  at = Point { x: nearest(@x * 1000.0), y: nearest(@y * 1000.0) }
  Pose { at, heading: nearest(@heading * 1_048_576.0) }
}

pub fn Scene.coupling(self, trailer: Int) -> F64 { @couplings.get(trailer) else 0.0 }

pub fn Scene.axles(self, pose: Pose) -> List<Spot> {
  (x, y) = (in_millimeters(pose.at.x), in_millimeters(pose.at.y))
  var axles: List<Spot> = [Spot { x, y, heading: in_degrees(pose.heading) }]
  for i, length in @lengths[1..] {
    heading = axles[i].heading - in_degrees(pose.hitches[i])
    hitch = Spot { ..axles[i].moved(-@coupling(i + 1)), heading }
    axles.push(hitch.moved(-length))
  }

  axles
}

pub fn Scene.outline(self, unit: Int) -> Outline {
  @outlines.get(unit) else Outline { front: @width / 4.0, rear: @width / 4.0, width: @width }
}

pub fn Scene.bodies(self, pose: Pose) -> List<Rectangle> {
  var bodies = List<Rectangle>()
  for unit, axle in @axles(pose) {
    outline = @outline(unit)
    length = outline.front + @lengths[unit] + outline.rear
    center = axle.moved(length / 2.0 - outline.rear)
    bodies.push(Rectangle { center, length, width: outline.width })
  }

  bodies
}

// There's a bar wherever one of a unit's hitches is outside its body, from there to the body.
pub fn Scene.bars(self, pose: Pose) -> List<Rectangle> {
  var bars = List<Rectangle>()
  for unit, axle in @axles(pose) {
    var hitches = List<F64>()
    if unit > 0 { hitches.push(@lengths[unit]) }
    if unit + 1 < @lengths.size { hitches.push(-@coupling(unit + 1)) }
    for hitch in hitches {
      joint = hitch.clamp(-@outline(unit).rear, @lengths[unit] + @outline(unit).front)
      if joint == hitch { continue }
      center = axle.moved((hitch + joint) / 2.0)
      bars.push(Rectangle { center, length: (hitch - joint).abs(), width: 0.0 })
    }
  }

  bars
}

// Returns each wheel, left and then right from the front. They're a twelfth of the width inboard.
pub fn Scene.wheels(self, pose: Pose) -> List<Spot> {
  axles = @axles(pose)
  var rows: List<(Spot, F64)> = [(axles[0].moved(@lengths[0]), @outline(0).width)]
  for unit, axle in axles { rows.push((axle, @outline(unit).width)) }
  rows.flat_map(((axle, width)) => [5.0, -5.0].map(side => axle.moved(0.0, side * width / 12.0)))
}

// Returns the least gap between a body or a bar and anything that it mustn't touch.
pub fn Scene.clearance(self, pose: Pose) -> F64 {
  bodies = @bodies(pose)
  var least = F64.infinity()
  for part in bodies + @bars(pose) {
    for corner in part.corners() {
      for gap in [corner.x, corner.y, @size.0 - corner.x, @size.1 - corner.y] {
        least = min(least, gap)
      }
    }

    for box in @boxes { least = min(least, gap_between(part, box)) }
  }

  // Neighbors only count if they're apart when the rig is straight.
  straight = @bodies(Pose { at: Point { x: 0, y: 0 }, heading: 0 })
  for unit, body in bodies {
    for other in 0..unit {
      if other < unit - 1 or gap_between(straight[unit], straight[other]) > 0.000_001 {
        least = min(least, gap_between(body, bodies[other]))
      }
    }
  }

  least
}

// Returns the least gap between a box and a body or a bar, on its way from one pose to the next.
// When two rectangles meet, a corner of one is the first to enter the other.
pub fn Scene.clearance_between(self, from: Pose, to: Pose) -> F64 {
  parts_after = @bodies(to) + @bars(to)
  var least = F64.infinity()
  for i, before in @bodies(from) + @bars(from) {
    after = parts_after[i]
    for box in @boxes {
      for gap in corner_gaps(box, box, before, after) + corner_gaps(before, after, box, box) {
        least = min(least, gap)
      }
    }
  }

  least
}

// Returns how far each of the other's corners stays from a rectangle. As the rectangle sees it, the
// corner moves in a straight line.
fn corner_gaps(
  before: Rectangle,
  after: Rectangle,
  other_before: Rectangle,
  other_after: Rectangle,
) -> List<F64> {
  (starts, ends) = (other_before.corners(), other_after.corners())
  List.filled_by(4, i => {
    ((x, y), (end_x, end_y)) = (before.center.offset_of(starts[i]), after.center.offset_of(ends[i]))
    start = Spot { x, y, heading: (end_y - y).atan2(end_x - x).to_degrees() }
    length = (end_x - x).hypot(end_y - y)
    path = Rectangle { center: start.moved(length / 2.0), length, width: 0.0 }
    gap_between(Rectangle { ..before, center: Spot { x: 0.0, y: 0.0, heading: 0.0 } }, path)
  })
}

pub fn Scene.tail(self, pose: Pose) -> Spot {
  last = @lengths.size - 1
  @axles(pose)[last].moved(-@outline(last).rear)
}

// Returns where the tractor is when the rig stands straight on the bay's mark.
pub fn Scene.parked(self) -> Spot { @bay.moved(@tail(@bay.straight_pose()).distance_to(@bay)) }

// Returns how far the last trailer's tail is from the bay's mark, and by what angle.
pub fn Scene.miss(self, pose: Pose) -> (F64, F64) {
  tail = @tail(pose)
  (tail.distance_to(@bay), (tail.heading - @bay.heading).to_radians().cos().acos().to_degrees())
}

// Returns a whole number, as a float.
pub fn draw(edit rng: Rng, low: Int, high: Int) -> F64 { F64(rng.between(low, high)) }

// Returns any offset that's allowed for this trailer, and often one at an end of its range. It's
// in whole micrometers, as a yard's lengths are once they're read.
pub fn draw_coupling(edit rng: Rng, lengths: [F64], trailer: Int) -> F64 {
  (low, high) = (-min(lengths[trailer - 1], lengths[trailer]) / 4.0, lengths[trailer - 1] / 2.0)
  between = draw(edit rng, nearest(low * 1000.0), nearest(high * 1000.0)) / 1000.0
  [low, high, between][min(rng.below(4), 2)]
}

// One box in four is a pin, which has no size.
pub fn draw_box(edit rng: Rng, x: F64, y: F64, longest: Int) -> Rectangle {
  center = Spot { x, y, heading: draw(edit rng, -180, 180) }
  if rng.chance(0.25) { return Rectangle { center, length: 0.0, width: 0.0 } }
  Rectangle { center, length: draw(edit rng, 1, longest), width: draw(edit rng, 0, longest / 2) }
}
