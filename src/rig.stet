// The truck's shape, and how it rolls. A rig is a chain of units: unit 0 is the tractor, and each
// trailer hitches on to the center line of the unit before it, at or near that one's rear axle.
part swing

import ./block { Block, are_apart }
import ./units { Direction, Point, Ratio, degree, divide_rounded, mm, one, radian }

pub const max_trailers = 5
pub const max_units = max_trailers + 1

// Each hitch and axle, and each body's center and size, is rounded to a micrometer. This covers
// them all.
const placing_error = 10

const min_length = 40 * mm

// The claims about rolling cover steps of up to this, which is a tick of the fastest motor.
const max_step = 5 * mm

pub type Length = Int where min_length <= it <= 2000 * mm
pub type Width = Int where 20 * mm <= it <= 500 * mm

// The tractor's wheelbase, and then each trailer's length from its hitch to its axle.
pub type Lengths = List<Length> where 2 <= it.size <= max_units

pub type Front = Int where -2000 * mm <= it <= 2000 * mm
pub type Rear = Int where 0 <= it <= 2000 * mm

// A unit's rectangle. `front` is its reach ahead of the tractor's front axle or of a trailer's
// hitch, and `rear` is its reach behind the rear axle.
pub data Shape { front: Front, rear: Rear, width: Width }

// `width` sets the shape of each unit that isn't given one, and the margins that a plan keeps.
// couplings[i] is how far behind unit i's rear axle the next one hitches on.
pub data Rig {
  width: Width,
  lengths: Lengths,
  shapes: [Shape?; max_units] = [none; max_units],
  couplings: [Int; max_trailers] = [0; max_trailers],
} where every i in 0..lengths.size - 1 { couplings[i].abs() <= lengths[i].ceil_div(2) }

// hitches[i] is the heading of unit i less that of the trailer behind it. Unused ones are 0.
pub type Hitches = [Int; max_trailers]

// `at` is the middle of the tractor's rear axle.
pub data Pose { at: Point, heading: Int, hitches: Hitches = [0; max_trailers] }

// The middle of a unit's fixed axle, and the way that the unit points.
pub data Axle { at: Point, heading: Int, facing: Direction }

pub fn Rig.unit_count(self) -> Int { @lengths.size }
pub fn Rig.trailer_count(self) -> Int { @lengths.size - 1 }
pub fn Rig.mean_length(self) -> Int { @lengths.sum() / @lengths.size }

pub fn Rig.shortest_length(self) -> Length {
  claim @lengths.has(result) and every i in 0..@lengths.size { result <= @lengths[i] }

  @lengths.min() else panic("the rig has no units")
}

pub inline fn Rig.shape(self, unit: Int) -> Shape {
  @shapes[unit] else Shape { front: @width / 4, rear: @width / 4, width: @width }
}

fn Rig.tail_length(self) -> Int { @shape(@trailer_count()).rear }

// Returns the most that a hitch can swing while the tractor rolls a millimeter. A coupling that's
// off the tractor's axle can move 12% faster than that axle does.
pub fn Rig.max_swing(self) -> Int {
  claim 3 * degree <= result <= 13 * degree / 4
  claim (result == 3 * degree) == every i in 0..max_trailers { @couplings[i] == 0 }

  if @couplings.all(coupling => coupling == 0) { 3 * degree } else { 13 * degree / 4 }
}

// Returns the most that a hitch can swing while the tractor rolls this far. It takes the shortest
// units that are allowed to reach `max_swing`, and longer ones swing less in proportion.
pub spec fn swing_over(rig: Rig, distance: Int) -> Int {
  claim if distance.abs() <= mm { result <= rig.max_swing() }

  rig.max_swing() * min_length / mm * max(distance.abs(), mm) / rig.shortest_length()
}

// Returns how far the tractor can roll without any hitch swinging more than this.
pub fn Rig.travel_within(self, swing: Size) -> Size {
  require swing >= @max_swing()
  claim result >= mm and swing_over(self, result) <= swing

  swing * @shortest_length() / (@max_swing() * min_length / mm)
}

// Returns the tangent of a steering angle, which is what sets the tractor's curve.
pub fn slope(steering: Int) -> Ratio {
  require steering.abs() <= 45 * degree

  units.sin(steering) * one / units.cos(steering)
}

// Returns true if the rig has moved no more than rolling this far could move it.
pub spec fn is_small_step(rig: Rig, from: Pose, to: Pose, distance: Int) -> Bool {
  (to.at.x - from.at.x).abs() <= distance.abs()
    and (to.at.y - from.at.y).abs() <= distance.abs()
    and (to.heading - from.heading).abs() * mm <= 3 * degree / 2 * distance.abs()
    and every i in 0..max_trailers {
      (to.hitches[i] - from.hitches[i]).abs() <= swing_over(rig, distance)
    }
}

pub proof fn further_swings_more(rig: Rig, distance: Int, further: Int) {
  require distance.abs() <= further.abs()
  claim swing_over(rig, distance) <= swing_over(rig, further)
}

// Rolls the tractor a short distance, which is negative in reverse. No wheel slides sideways.
pub fn Rig.roll(self, edit pose: Pose, steering_slope: Ratio, distance: Int) {
  claim if distance.abs() <= max_step { is_small_step(self, old pose, pose, distance) }
  claim if distance == 0 { pose == old pose }

  var turn = turn_over(distance * steering_slope, @lengths[0]), travel = distance
  pose.at = pose.at.moved(Direction.of(pose.heading + turn / 2), distance)
  pose.heading += turn
  spec var left = distance * steering_slope
  spec (is_short, reach) = (distance.abs() <= max_step, max(distance.abs(), mm))
  proof tractor_is_slow(distance, steering_slope, reach)
  proof turn_is_small(left, @lengths[0], min_length, distance.abs())
  prove (pose.at.x - (old pose).at.x).abs() <= distance.abs()
    and (pose.at.y - (old pose).at.y).abs() <= distance.abs()
  for i in 0..@trailer_count() {
    invariant turn == turn_over(left, @lengths[i])
    invariant if is_short {
      is_slow(travel, left, i, reach) and 1000 * left.abs() <= 1134 * one * reach
    }

    invariant if is_short and @max_swing() == 3 * degree {
      travel.abs() <= reach and left.abs() <= reach * one
    }

    invariant if is_short {
      every j in 0..i {
        (pose.hitches[j] - old pose.hitches[j]).abs() <= swing_over(self, distance)
      }
    }

    invariant if distance == 0 { travel == 0 and turn == 0 and pose == old pose }

    pull = Pull { travel, sway: sway_of(turn, @couplings[i]) }

    // Using the angle at the middle of the step lets the planner take long steps.
    (hitch, length) = (pose.hitches[i], @lengths[i + 1])
    halfway = hitch + (turn - turn_over(pull.across(hitch), length)) / 2
    trailer_turn = turn_over(pull.across(halfway), length)
    pose.hitches[i] = hitch + turn - trailer_turn
    turn = trailer_turn
    travel = divide_rounded(pull.along(halfway), one)

    proof if is_short and pull.sway == 0 and pull.travel.abs() <= reach {
      no_sway_is_no_faster(pull, halfway, reach)
    }

    proof if is_short {
      sway_is_small(left, @lengths[i], @couplings[i])
      trailer_is_slow(pull, left, halfway, i, reach)
      swing_is_small(self, i, left, pull.across(halfway), distance)
    }

    spec left = pull.across(halfway)
  }
}

// How far a hitch moves in one step, as the unit in front sees it. `sway` is to the right, and is
// times `one`, since it's often under a micrometer. Its tests for 0 are only there for speed.
data Pull { travel: Int, sway: Int }

// A turn swings a hitch that's off the axle to one side.
inline fn sway_of(turn: Int, coupling: Int) -> Int {
  if coupling == 0 { 0 } else { turn * coupling * one / radian }
}

// These are the same move as the trailer sees it, ahead and to the left. Both are times `one`.
inline fn Pull.along(self, hitch: Int) -> Int {
  @travel * units.cos(hitch) + if @sway == 0 { 0 } else { @sway * units.sin(hitch) / one }
}

inline fn Pull.across(self, hitch: Int) -> Int {
  @travel * units.sin(hitch) - if @sway == 0 { 0 } else { @sway * units.cos(hitch) / one }
}

// Returns the pose that `roll` leaves, for claims to name.
pub fn Rig.rolled(self, pose: Pose, steering_slope: Ratio, distance: Int) -> Pose {
  var rolled = copy pose
  @roll(edit rolled, steering_slope, distance)
  rolled
}

// Returns the angle that a unit turns through, when its front end goes `left / one` to the left.
inline fn turn_over(left: Int, length: Length) -> Int { left * radian / one / length }

// Returns each unit's axle. The entries past the last trailer repeat the tractor's.
pub fn Rig.axles(self, pose: Pose) -> [Axle; max_units] {
  claim result[0] == Axle { at: pose.at, heading: pose.heading, facing: Direction.of(pose.heading) }
  claim every unit in 1..@lengths.size {
    trails(
      result[unit],
      result[unit - 1],
      pose.hitches[unit - 1],
      @couplings[unit - 1],
      @lengths[unit],
    )
  }

  tractor = Axle { at: pose.at, heading: pose.heading, facing: Direction.of(pose.heading) }
  var axles = [tractor; max_units]
  for unit in 1..@unit_count() {
    heading = axles[unit - 1].heading - pose.hitches[unit - 1]
    facing = Direction.of(heading)
    hitch = axles[unit - 1].at.moved(axles[unit - 1].facing, -@couplings[unit - 1])
    axles[unit] = Axle { at: hitch.moved(facing, -@lengths[unit]), heading, facing }
  }

  axles
}

// Returns true if the axle is a trailer's length behind its coupling, at the hitch's angle.
spec fn trails(axle: Axle, ahead: Axle, hitch: Int, coupling: Int, length: Length) -> Bool {
  ahead.heading - axle.heading == hitch
    and axle.facing == Direction.of(axle.heading)
    and axle.at == ahead.at.moved(ahead.facing, -coupling).moved(axle.facing, -length)
}

pub fn Rig.last_axle(self, pose: Pose) -> Axle { @axles(pose)[@trailer_count()] }

// Returns the middle of the last trailer's rear end.
pub fn Rig.tail(self, pose: Pose) -> Point {
  axle = @last_axle(pose)
  axle.at.moved(axle.facing, -@tail_length())
}

// Returns how far the tail is behind the tractor's rear axle, when the rig is straight.
fn Rig.length_behind(self) -> Int { @couplings.sum() + @lengths[1..].sum() + @tail_length() }

// Returns the distance from the tractor's nose to the tail, when the rig is straight.
pub fn Rig.length(self) -> Int { @shape(0).front + @lengths[0] + @length_behind() }

// Returns the same point as `tail`, to a micrometer. The rounded sines can put a long rig's tail
// out by some tenths of a millimeter.
pub fn Rig.exact_tail(self, pose: Pose) -> Point {
  var x = F64(pose.at.x), y = F64(pose.at.y)
  for unit, axle in @axles(pose)[..@unit_count()] {
    ahead = if unit == 0 { 0 } else { @lengths[unit] }
    behind = if unit == @trailer_count() { @tail_length() } else { @couplings[unit] }
    angle = (F64(axle.heading) / F64(degree)).to_radians()
    x -= F64(ahead + behind) * angle.cos()
    y -= F64(ahead + behind) * angle.sin()
  }

  Point { x: units.nearest(x), y: units.nearest(y) }
}

// Returns the pose of a straight rig whose tail is at the given point.
pub fn Rig.straight_from(self, tail: Point, heading: Int) -> Pose {
  Pose { at: tail.moved(Direction.of(heading), @length_behind()), heading }
}

pub type End = front | rear

// A unit is made of a body, and a bar at each end that needs one.
pub type Piece = body | bar(End)

// Returns true if each of a unit's pieces passes. A loop here would make a whole run 2% slower.
pub inline fn Rig.all_pieces(self, unit: Int, passes: fn(Piece) -> Bool) -> Bool {
  passes(:body)
    and (not @has_bar(unit, :front) or passes(:bar(:front)))
    and (not @has_bar(unit, :rear) or passes(:bar(:rear)))
}

pub fn Rig.pieces(self, unit: Int) -> List<Piece> {
  var pieces = List<Piece>()
  _ = @all_pieces(unit, piece => {
    pieces.push(piece)
    true
  })

  pieces
}

// Returns the rectangle that one of a unit's pieces covers, with a margin on every side.
pub inline fn Rig.outline(self, unit: Int, piece: Piece, axle: Axle, margin: Size = 0) -> Block {
  match piece {
    :body => @body(unit, axle, margin)
    :bar(end) => @bar(unit, end, axle, margin)
  }
}

// Returns a unit's rectangle, wheels included, with a margin on every side.
// It isn't `inline`, since the prover then can't follow the claims that name it.
pub fn Rig.body(self, unit: Int, axle: Axle, margin: Size) -> Block {
  shape = @shape(unit)
  strip(axle, -shape.rear, @lengths[unit] + shape.front, shape.width, margin + @rounding(shape))
}

// Returns true if a hitch is beyond this end of the unit's body. If a coupling is ahead of the body
// that it's on, it's on that unit's front bar.
pub inline fn Rig.has_bar(self, unit: Int, end: End) -> Bool {
  match end {
    :front => @shape(unit).front < 0
    :rear => unit < @trailer_count() and @couplings[unit] > @shape(unit).rear
  }
}

// Returns the bar that joins that hitch to the body, with a margin on every side.
pub fn Rig.bar(self, unit: Int, end: End, axle: Axle, margin: Size) -> Block {
  require @has_bar(unit, end)

  (shape, length) = (@shape(unit), @lengths[unit])
  extra = margin + @rounding(shape)
  match end {
    :front => strip(axle, length + shape.front, length, 0, extra)
    :rear => strip(axle, -@couplings[unit], -shape.rear, 0, extra)
  }
}

// Returns a rectangle on a unit's center line. Its ends are given by their distances ahead of the
// axle, and it's then grown on every side.
inline fn strip(axle: Axle, back: Int, front: Int, width: Size, extra: Size) -> Block {
  center = axle.at.moved(axle.facing, (back + front) / 2)
  Block(center, axle.facing, (front - back) / 2 + extra, width / 2 + extra)
}

// Returns as much as rounding could have moved any point of a unit. Its outline is grown by this,
// so that it's never too small.
inline fn Rig.rounding(self, shape: Shape) -> Size {
  to_corner = max(shape.front, shape.rear) + shape.width / 2
  chain = @lengths.sum() + @couplings.sum(coupling => coupling.abs())
  units.rounding_over(chain + max(to_corner, @width)) + placing_error
}

// Returns true if the trailer's body touches or overlaps the one ahead, when the rig is straight.
pub inline fn Rig.rides_over(self, trailer: Int) -> Bool {
  @couplings[trailer - 1] <= @shape(trailer - 1).rear + @shape(trailer).front
}

// `other` is somewhere ahead of `unit`. If they're hitched, it depends on whether the straight rig
// has a gap between the one's nose and the other's tail. Both are measured from the other's axle.
spec fn must_stay_apart(rig: Rig, unit: Int, other: Int) -> Bool {
  other != unit - 1 or rig.shape(unit).front - rig.couplings[other] < -rig.shape(other).rear
}

spec fn are_units_clear(rig: Rig, axles: [Axle; max_units]) -> Bool {
  every unit in 0..rig.lengths.size {
    every other in 0..unit { is_pair_clear(rig, unit, axles[unit], other, axles[other]) }
  }
}

pub spec fn is_pair_clear(rig: Rig, unit: Int, axle: Axle, other: Int, other_axle: Axle) -> Bool {
  opaque
  not must_stay_apart(rig, unit, other)
    or are_apart(rig.body(unit, axle, 0), rig.body(other, other_axle, 0))
}

pub fn Rig.touches_itself(self, axles: [Axle; max_units]) -> Bool {
  claim result == not are_units_clear(self, axles)

  for unit in 1..@unit_count() {
    invariant every done in 0..unit {
      every other in 0..done { is_pair_clear(self, done, axles[done], other, axles[other]) }
    }

    body = @body(unit, axles[unit], 0)
    for other in 0..unit {
      invariant every done in 0..other { is_pair_clear(self, unit, axles[unit], done, axles[done]) }

      if other == unit - 1 and @rides_over(unit) { continue }
      if not are_apart(body, @body(other, axles[other], 0)) {
        prove not is_pair_clear(self, unit, axles[unit], other, axles[other])
        return true
      }
    }
  }

  false
}

// Returns where the wheels touch the table, left and then right, from the front axle to the last.
pub fn Rig.wheels(self, pose: Pose) -> List<Point> {
  axles = @axles(pose)
  front = Axle { ..axles[0], at: pose.at.moved(axles[0].facing, @lengths[0]) }
  var wheels = List<Point>()
  for row in 0..=@unit_count() {
    axle = if row == 0 { front } else { axles[row - 1] }
    half_track = @shape(max(row - 1, 0)).width * 5 / 12
    wheels.push(axle.at.moved(axle.facing.left(), half_track))
    wheels.push(axle.at.moved(axle.facing.left(), -half_track))
  }

  wheels
}
