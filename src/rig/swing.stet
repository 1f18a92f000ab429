// How far a hitch can swing as the rig rolls, which limits how fast it may reverse.
part of rig

// Returns the most that a hitch can swing while the tractor rolls a millimeter. A coupling that's
// off the tractor's axle can move 12% faster than that axle does.
pub fn Rig.max_swing(self) -> Int {
  claim 3 * degree <= result <= 13 * degree / 4
  claim (result == 3 * degree) == is_coupled_on_axles(self)

  if @couplings.all(coupling => coupling == 0) { 3 * degree } else { 13 * degree / 4 }
}

spec fn is_coupled_on_axles(rig: Rig) -> Bool {
  every i in 0..max_trailers { rig.couplings[i] == 0 }
}

// Returns the most that a hitch can swing while the tractor rolls this far. It takes the shortest
// units that are allowed to reach `max_swing`, and longer ones swing less in proportion.
pub spec fn swing_over(rig: Rig, distance: Int) -> Int {
  claim if distance.abs() <= mm { result <= rig.max_swing() }

  rig.max_swing() * min_length / mm * max(distance.abs(), mm) / rig.shortest_length()
}

// Returns how far the tractor can roll without any hitch swinging more than this.
pub fn Rig.travel_within(self, swing: Size) -> Size {
  require swing >= @max_swing()
  claim result >= mm and swing_over(self, result) <= swing

  swing * @shortest_length() / (@max_swing() * min_length / mm)
}

// Returns true if the rig has moved no more than rolling this far could move it.
pub spec fn is_small_step(rig: Rig, from: Pose, to: Pose, distance: Int) -> Bool {
  (to.at.x - from.at.x).abs() <= distance.abs()
    and (to.at.y - from.at.y).abs() <= distance.abs()
    and (to.heading - from.heading).abs() * mm <= 3 * degree / 2 * distance.abs()
    and every i in 0..max_trailers {
      (to.hitches[i] - from.hitches[i]).abs() <= swing_over(rig, distance)
    }
}

pub proof fn further_swings_more(rig: Rig, distance: Int, further: Int) {
  require distance.abs() <= further.abs()
  claim swing_over(rig, distance) <= swing_over(rig, further)
}
