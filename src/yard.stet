// A parking problem, and the questions that are asked of a rig: is it clear at a pose, is it clear
// between two poses, and is it parked?
import ./block { Block, are_apart, stays_apart }
import ./hardware { Flaws, Parts }
import ./rig { Axle, End, Pose, Rig, is_pair_clear }
import ./units { Direction, Point, degree, mm }

// `at` is where the last trailer's tail should be, and `heading` is the way that it should face,
// which is out of the bay.
pub data Bay { at: Point, heading: Int }

pub data Tolerance { distance: Int = 10 * mm, angle: Int = 3 * degree }

pub data Yard {
  size: Point,
  obstacles: List<Block> = [],
  rig: Rig,
  parts: Parts = Parts {},
  flaws: Flaws = Flaws {},
  start: Pose,
  bay: Bay,
  tolerance: Tolerance = Tolerance {},
}

// Returns true if every body and bar, grown by the margin, is on the table and apart from every
// obstacle. No two bodies may touch either, unless one rides over the other.
pub fn Yard.is_clear_at(self, pose: Pose, margin: Size = 0) -> Bool {
  claim if result {
    every unit in 0..@rig.lengths.size {
      is_unit_free_at(self, unit, @rig.axles(pose)[unit], margin)
    }
  }

  claim if result {
    every unit in 0..@rig.lengths.size {
      every other in 0..unit {
        is_pair_clear(@rig, unit, @rig.axles(pose)[unit], other, @rig.axles(pose)[other])
      }
    }
  }

  axles = @rig.axles(pose)
  for unit in 0..@rig.unit_count() {
    if not @is_unit_clear_at(unit, axles[unit], margin) { return false }
  }

  // The prover needs telling that the claim's axles are these.
  prove every unit in 0..@rig.lengths.size {
    is_unit_free_at(self, unit, axles[unit], margin)
      == is_unit_free_at(self, unit, @rig.axles(pose)[unit], margin)
  }

  prove every unit in 0..@rig.lengths.size {
    every other in 0..unit {
      is_pair_clear(@rig, unit, axles[unit], other, axles[other])
        == is_pair_clear(@rig, unit, @rig.axles(pose)[unit], other, @rig.axles(pose)[other])
    }
  }

  not @rig.touches_itself(axles)
}

fn Yard.is_unit_clear_at(self, unit: Int, axle: Axle, margin: Size) -> Bool {
  claim if result { is_unit_free_at(self, unit, axle, margin) }

  @rig.all_pieces(unit, piece => @is_block_clear_at(@rig.outline(unit, piece, axle, margin)))
}

// The claims name the body and bars for themselves, so that `all_pieces` can't leave one out.
spec fn is_unit_free_at(yard: Yard, unit: Int, axle: Axle, margin: Size) -> Bool {
  opaque
  is_free_at(yard, yard.rig.body(unit, axle, margin)) and every end: End {
    if yard.rig.has_bar(unit, end) { is_free_at(yard, yard.rig.bar(unit, end, axle, margin)) }
  }
}

fn Yard.is_block_clear_at(self, block: Block) -> Bool {
  claim result == is_free_at(self, block)

  block.is_within(@size) and @obstacles.all(obstacle => are_apart(block, obstacle))
}

spec fn is_free_at(yard: Yard, block: Block) -> Bool {
  opaque
  block.is_within(yard.size) and every obstacle in yard.obstacles { are_apart(block, obstacle) }
}

// Returns true if no body or bar passes through an obstacle, on a short step between two poses.
pub fn Yard.is_clear_between(self, from: Pose, to: Pose) -> Bool {
  claim if result {
    every unit in 0..@rig.lengths.size {
      @is_unit_clear_between(unit, @rig.axles(from)[unit], @rig.axles(to)[unit])
    }
  }

  (before, after) = (@rig.axles(from), @rig.axles(to))
  for unit in 0..@rig.unit_count() {
    if not @is_unit_clear_between(unit, before[unit], after[unit]) { return false }
  }

  true
}

fn Yard.is_unit_clear_between(self, unit: Int, from: Axle, to: Axle) -> Bool {
  claim if result { is_unit_free_between(self, unit, from, to) }

  @rig.all_pieces(unit, piece => {
    @is_block_clear_between(@rig.outline(unit, piece, from), @rig.outline(unit, piece, to))
  })
}

spec fn is_unit_free_between(yard: Yard, unit: Int, from: Axle, to: Axle) -> Bool {
  opaque
  is_free_between(yard, yard.rig.body(unit, from, 0), yard.rig.body(unit, to, 0))
    and every end: End {
      if yard.rig.has_bar(unit, end) {
        is_free_between(yard, yard.rig.bar(unit, end, from, 0), yard.rig.bar(unit, end, to, 0))
      }
    }
}

fn Yard.is_block_clear_between(self, from: Block, to: Block) -> Bool {
  claim result == is_free_between(self, from, to)

  @obstacles.all(obstacle => stays_apart(from, to, obstacle))
}

spec fn is_free_between(yard: Yard, from: Block, to: Block) -> Bool {
  opaque
  every obstacle in yard.obstacles { stays_apart(from, to, obstacle) }
}

// Returns how far the last trailer is from where it should be parked, and by what angle.
pub fn Yard.miss(self, pose: Pose) -> (Int, Int) {
  angle = units.shortest(@rig.last_axle(pose).heading - @bay.heading)
  (@rig.tail(pose).distance_to(@bay.at), angle.abs())
}

pub fn Yard.is_parked(self, pose: Pose) -> Bool {
  (distance, angle) = @miss(pose)
  distance <= @tolerance.distance and angle <= @tolerance.angle
}

// A rig that starts parked has room, even if it wouldn't fit where a plan would end.
pub fn Yard.has_room_in_bay(self) -> Bool { @is_parked(@start) or @is_clear_at(@target()) }

// Returns the pose that a plan should end at. That's on the mark, or as little short of it as the
// rig fits. If there's nowhere, it's on the mark and isn't clear.
pub fn Yard.target(self) -> Pose {
  claim if @is_clear_at(@rig.straight_from(@bay.at, @bay.heading), 0) { @is_clear_at(result, 0) }

  for percent in 0..=100 {
    short_by = @tolerance.distance * percent / 100
    if not @fits(short_by) { continue }

    // If that's hard against a dock, it leaves the autopilot some room to overshoot.
    spare = min((@tolerance.distance - short_by) / 2, @rig.width / 4)
    needs_room = not @fits(short_by - spare) and @fits(short_by + spare)
    return @straight_in_bay(if needs_room { short_by + spare } else { short_by })
  }

  @straight_in_bay(0)
}

fn Yard.fits(self, short_by: Int) -> Bool { @is_clear_at(@straight_in_bay(short_by)) }

fn Yard.straight_in_bay(self, short_by: Int) -> Pose {
  @rig.straight_from(@bay.at.moved(Direction.of(@bay.heading), short_by), @bay.heading)
}
