// Finds a node of one search tree that's close enough to a node of the other for the autopilot to
// make up the difference.
import ./grid { sector }
import ./rig { Pose, Rig }
import ./store { Id, Side, Store }
import ./units { Direction, Point, degree }

const max_angle = 6 * degree
const sectors = 30

pub type Meetings { rig: Rig, max_ahead: Int, max_sideways: Int }

// Two trees can step along the same line and never coincide, so poses may be half a move apart.
pub fn Meetings.new(rig: Rig, move_length: Int) -> Meetings {
  Meetings { rig, max_ahead: move_length * 9 / 16, max_sideways: rig.width / 4 }
}

// Returns the key that a node is filed under.
pub fn Meetings.neighborhood(self, side: Side, pose: Pose) -> u64 {
  square = 2 * @max_ahead
  var key = u64(Int(side))
  for part in [
    pose.at.x.floor_div(square),
    pose.at.y.floor_div(square),
    sector(pose.heading, sectors),
    sector(pose.hitches[0], sectors),
  ] {
    key = key *% 8191 +% u64.wrap(part)
  }

  key
}

// Returns the closest of the other tree's nodes that are close enough. The bay's root is left out,
// since a route needs a last stretch in which to settle.
pub fn Meetings.partner(self, store: Store, id: Id) -> Id? {
  node = store.node(id)
  if node.is_bay_root() { return none }
  pose = node.pose.unpacked()

  var best: Id? = none, best_gap = Int.max_value()
  for (x, y) in [(-1, -1), (-1, 1), (1, -1), (1, 1)] {
    corner = Point { x: pose.at.x + x * @max_ahead, y: pose.at.y + y * @max_ahead }
    neighborhood = @neighborhood(node.side.other(), Pose { ..pose, at: corner })
    store.each_nearby(neighborhood, (other_id, other) => {
      is_candidate = other.side != node.side and not other.is_bay_root()
      if is_candidate and @gap(pose, other.pose.unpacked()) is some(gap) and gap < best_gap {
        (best, best_gap) = (other_id, gap)
      }
    })
  }

  best
}

// Returns how far the worst unit is to one side, or none if the poses aren't close enough.
fn Meetings.gap(self, a: Pose, b: Pose) -> Int? {
  var angle = units.shortest(a.heading - b.heading)
  if angle.abs() > max_angle { return none }
  for i in 0..@rig.trailer_count() {
    angle -= a.hitches[i] - b.hitches[i]
    if angle.abs() > max_angle { return none }
  }

  if a.at.beyond(b.at, Direction.of(b.heading)).abs() > @max_ahead { return none }
  (ours, theirs) = (@rig.axles(a), @rig.axles(b))
  var gap = 0
  for unit in 0..@rig.unit_count() {
    gap = max(gap, ours[unit].at.beyond(theirs[unit].at, theirs[unit].facing.left()).abs())
  }

  if gap <= @max_sideways { gap } else { none }
}
