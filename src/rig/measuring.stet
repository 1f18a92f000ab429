// A rig's length, and where its tail is.
part of rig

fn Rig.tail_length(self) -> Int { @shape(@trailer_count()).rear }

// Returns the middle of the last trailer's rear end.
pub fn Rig.tail(self, pose: Pose) -> Point {
  axle = @last_axle(pose)
  axle.at.moved(axle.facing, -@tail_length())
}

// Returns how far the tail is behind the tractor's rear axle, when the rig is straight.
fn Rig.length_behind(self) -> Int { @couplings.sum() + @lengths[1..].sum() + @tail_length() }

// Returns the distance from the tractor's nose to the tail, when the rig is straight.
pub fn Rig.length(self) -> Int { @shape(0).front + @lengths[0] + @length_behind() }

// Returns the same point as `tail`, to a micrometer. The rounded sines can put a long rig's tail
// out by some tenths of a millimeter.
pub fn Rig.exact_tail(self, pose: Pose) -> Point {
  var x = F64(pose.at.x), y = F64(pose.at.y)
  for unit, axle in @axles(pose)[..@unit_count()] {
    ahead = if unit == 0 { 0 } else { @lengths[unit] }
    behind = if unit == @trailer_count() { @tail_length() } else { @couplings[unit] }
    angle = (F64(axle.heading) / F64(degree)).to_radians()
    x -= F64(ahead + behind) * angle.cos()
    y -= F64(ahead + behind) * angle.sin()
  }

  Point { x: units.nearest(x), y: units.nearest(y) }
}

// Returns the pose of a straight rig whose tail is at the given point.
pub fn Rig.straight_from(self, tail: Point, heading: Int) -> Pose {
  Pose { at: tail.moved(Direction.of(heading), @length_behind()), heading }
}
