// The truck's shape, and where a pose puts its axles. A rig is a chain of units: unit 0 is the
// tractor, and each trailer hitches on to the center line of the unit before it, at or near that
// one's rear axle.
part rig/measuring, rig/outlines, rig/rolling, rig/self_collision, rig/swing, proofs/swing

import ./block { Block, are_apart }
import ./units { Direction, Point, Ratio, degree, divide_rounded, max_speed, mm, one, radian }

pub const max_trailers = 5
pub const max_units = max_trailers + 1

// The types and the reader of yards share these limits.
pub const min_length = 40 * mm
pub const max_length = 2000 * mm
pub const min_width = 20 * mm
pub const max_width = 500 * mm
pub const max_overhang = 2000 * mm

pub type Length = Int where min_length <= it <= max_length
pub type Width = Int where min_width <= it <= max_width

// The tractor's wheelbase, and then each trailer's length from its hitch to its axle.
pub type Lengths = List<Length> where 2 <= it.size <= max_units

pub type Front = Int where -max_length <= it <= max_overhang
pub type Rear = Int where 0 <= it <= max_overhang

// A unit's rectangle. `front` is its reach ahead of the tractor's front axle or of a trailer's
// hitch, and `rear` is its reach behind the rear axle.
pub data Shape { front: Front, rear: Rear, width: Width }

// `width` sets the shape of each unit that isn't given one, and the margins that a plan keeps.
// couplings[i] is how far behind unit i's rear axle the next one hitches on.
pub data Rig {
  width: Width,
  lengths: Lengths,
  shapes: [Shape?; max_units] = [none; max_units],
  couplings: [Int; max_trailers] = [0; max_trailers],
} where every i in 0..lengths.size - 1 { couplings[i].abs() <= lengths[i].ceil_div(2) }

// hitches[i] is the heading of unit i less that of the trailer behind it. Unused ones are 0.
pub type Hitches = [Int; max_trailers]

// Returns the largest of the angles, to either side.
pub inline fn sharpest(hitches: Hitches) -> Int {
  claim every hitch in hitches { hitch.abs() <= result }
  claim result == 0 or any hitch in hitches { hitch.abs() == result }

  var most = 0
  for hitch in hitches { most = max(most, hitch.abs()) }
  most
}

// `at` is the middle of the tractor's rear axle.
pub data Pose { at: Point, heading: Int, hitches: Hitches = [0; max_trailers] }

// The middle of a unit's fixed axle, and the way that the unit points.
pub data Axle { at: Point, heading: Int, facing: Direction }

pub fn Rig.unit_count(self) -> Int { @lengths.size }
pub fn Rig.trailer_count(self) -> Int { @lengths.size - 1 }
pub fn Rig.mean_length(self) -> Int { @lengths.sum() / @lengths.size }

pub fn Rig.shortest_length(self) -> Length {
  claim @lengths.has(result) and every i in 0..@lengths.size { result <= @lengths[i] }

  @lengths.min() else panic("the rig has no units")
}

pub inline fn Rig.shape(self, unit: Int) -> Shape {
  @shapes[unit] else Shape { front: @width / 4, rear: @width / 4, width: @width }
}

// Returns each unit's axle. The entries past the last trailer repeat the tractor's.
pub fn Rig.axles(self, pose: Pose) -> [Axle; max_units] {
  claim result[0] == Axle { at: pose.at, heading: pose.heading, facing: Direction.of(pose.heading) }
  claim every unit in 1..@lengths.size {
    trails(
      result[unit],
      result[unit - 1],
      pose.hitches[unit - 1],
      @couplings[unit - 1],
      @lengths[unit],
    )
  }

  tractor = Axle { at: pose.at, heading: pose.heading, facing: Direction.of(pose.heading) }
  var axles = [tractor; max_units]
  for unit in 1..@unit_count() {
    heading = axles[unit - 1].heading - pose.hitches[unit - 1]
    facing = Direction.of(heading)
    hitch = axles[unit - 1].at.moved(axles[unit - 1].facing, -@couplings[unit - 1])
    axles[unit] = Axle { at: hitch.moved(facing, -@lengths[unit]), heading, facing }
  }

  axles
}

// Returns true if the axle is a trailer's length behind its coupling, at the hitch's angle.
spec fn trails(axle: Axle, ahead: Axle, hitch: Int, coupling: Int, length: Length) -> Bool {
  ahead.heading - axle.heading == hitch
    and axle.facing == Direction.of(axle.heading)
    and axle.at == ahead.at.moved(ahead.facing, -coupling).moved(axle.facing, -length)
}

pub fn Rig.last_axle(self, pose: Pose) -> Axle { @axles(pose)[@trailer_count()] }
