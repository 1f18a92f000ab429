// Which of a rig's bodies have to stay apart, and whether they do.
part of rig

// Returns true if the trailer's body touches or overlaps the one ahead, when the rig is straight.
pub inline fn Rig.rides_over(self, trailer: Int) -> Bool {
  @couplings[trailer - 1] <= @shape(trailer - 1).rear + @shape(trailer).front
}

// `other` is somewhere ahead of `unit`. If they're hitched, it depends on whether the straight rig
// has a gap between the one's nose and the other's tail. Both are measured from the other's axle.
spec fn must_stay_apart(rig: Rig, unit: Int, other: Int) -> Bool {
  other != unit - 1 or rig.shape(unit).front - rig.couplings[other] < -rig.shape(other).rear
}

spec fn are_units_clear(rig: Rig, axles: [Axle; max_units]) -> Bool {
  every unit in 0..rig.lengths.size {
    every other in 0..unit { is_pair_clear(rig, unit, axles[unit], other, axles[other]) }
  }
}

pub spec fn is_pair_clear(rig: Rig, unit: Int, axle: Axle, other: Int, other_axle: Axle) -> Bool {
  opaque
  not must_stay_apart(rig, unit, other)
    or are_apart(rig.body(unit, axle, 0), rig.body(other, other_axle, 0))
}

pub fn Rig.touches_itself(self, axles: [Axle; max_units]) -> Bool {
  claim result == not are_units_clear(self, axles)

  for unit in 1..@unit_count() {
    invariant every done in 0..unit {
      every other in 0..done { is_pair_clear(self, done, axles[done], other, axles[other]) }
    }

    body = @body(unit, axles[unit], 0)
    for other in 0..unit {
      invariant every done in 0..other { is_pair_clear(self, unit, axles[unit], done, axles[done]) }

      if other == unit - 1 and @rides_over(unit) { continue }
      if not are_apart(body, @body(other, axles[other], 0)) {
        prove not is_pair_clear(self, unit, axles[unit], other, axles[other])
        return true
      }
    }
  }

  false
}
