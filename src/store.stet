// The search's nodes, in one block that's allocated up front. The queues and the hash table are
// linked through the nodes themselves, so nothing grows.
import ./array
import ./moves { Move, straight_ahead }
import ./rig { Pose, max_trailers }
import ./units { Point, degree, divide_rounded, full_turn }

pub type Id = u32
pub const no_node: Id = 0xffff_ffff

// A Node, and its slot in the hash table.
pub const bytes_per_node = 44

// A queue only holds nodes that are due within this many turns, so its buckets form a ring.
pub const max_delay = 127

// The search grows a tree from each end of the route.
pub type Side = start | bay

pub fn Side.other(self) -> Side {
  if self == :start { :bay } else { :start }
}

const heading_unit = full_turn / 65_536
const hitch_unit = degree / 256

pub data PackedPose { x: i32, y: i32, heading: u16, hitches: [i16; max_trailers] }

pub fn PackedPose.of(pose: Pose) -> PackedPose {
  PackedPose {
    x: i32(pose.at.x),
    y: i32(pose.at.y),
    heading: u16.wrap(divide_rounded(pose.heading, heading_unit)),
    hitches: array.map(pose.hitches, hitch => i16(divide_rounded(hitch, hitch_unit))),
  }
}

pub fn PackedPose.unpacked(self) -> Pose {
  hitches = array.map(@hitches, hitch => Int(hitch) * hitch_unit)
  Pose { at: Point { x: @x, y: @y }, heading: Int(@heading) * heading_unit, hitches }
}

// The fields are in an order that leaves no padding.
pub data Node {
  pose: PackedPose,
  parent: Id = no_node,
  side: Side,
  move: Move = straight_ahead,  // from the parent
  is_tight: Bool = false,       // It's closer to something than the margin.
}

pub fn Node.is_root(self) -> Bool { @parent == no_node }

// This is the parked rig, which is where every route ends.
pub fn Node.is_bay_root(self) -> Bool { @side == :bay and @is_root() }

data Slot { node: Node, was_taken: Bool = false, next_due: Id = no_node, next_nearby: Id = no_node }

data Queue { buckets: [Id; max_delay + 1] = [no_node; max_delay + 1], now: Size = 0 }

pub type Store {
  slots: List<Slot>,
  neighborhoods: List<Id>,
  queues: [Queue; 2],
  pub readonly count: Size,
}
  claim @count <= @slots.size and @neighborhoods.size == @slots.size

pub fn Store.new(capacity: Int) -> Store {
  require 0 < capacity < no_node
  claim result.bytes() == capacity * bytes_per_node

  blank = Node {
    pose: PackedPose { x: 0, y: 0, heading: 0, hitches: [0; max_trailers] },
    side: :start,
  }

  Store {
    slots: List.filled(capacity, Slot { node: blank }),
    neighborhoods: List.filled(capacity, no_node),
    queues: [Queue {}; 2],
    count: 0,
  }
}

pub fn Store.bytes(self) -> Int { @slots.size * bytes_per_node }
pub fn Store.is_full(self) -> Bool { @count == @slots.size }
pub fn Store.node(self, id: Id) -> Node { @slots[id].node }

// Adds a node, files it under the given neighborhood, and queues it. Ids count up from 0.
pub fn Store.add(edit self, node: Node, neighborhood: u64, delay: Int) {
  require not @is_full()

  id = Id(@count)
  @count += 1
  next_nearby = replace(edit @neighborhoods[@home_of(neighborhood)], id)
  @slots[id] = Slot { node, next_nearby }
  @queue(id, delay)
}

// Makes a node due `delay` turns after the one that was last taken from its side. It mustn't be in
// the queue already.
pub fn Store.queue(edit self, id: Id, delay: Int) {
  require 0 <= delay <= max_delay

  edit queue = @queues[Int(@slots[id].node.side)]
  @slots[id].next_due = replace(edit queue.buckets[(queue.now + delay) % (max_delay + 1)], id)
}

// Removes the side's node that's due soonest, and says whether it has been taken before.
pub fn Store.take_next(edit self, side: Side) -> (Id, Bool)? {
  edit queue = @queues[Int(side)]
  for _ in 0..=max_delay {
    id = queue.buckets[queue.now]
    if id != no_node {
      queue.buckets[queue.now] = @slots[id].next_due
      return (id, replace(edit @slots[id].was_taken, true))
    }

    queue.now = (queue.now + 1) % (max_delay + 1)
  }

  none
}

// Visits every node of the neighborhood, and any others whose neighborhood has the same hash.
pub inline fn Store.each_nearby(self, neighborhood: u64, visit: fn(Id, Node)) {
  var id = @neighborhoods[@home_of(neighborhood)]
  while id != no_node {
    visit(id, @slots[id].node)
    id = @slots[id].next_nearby
  }
}

// The factor is 2^64 over the golden ratio.
fn Store.home_of(self, neighborhood: u64) -> Int {
  Int((neighborhood *% 0x9e37_79b9_7f4a_7c15).mul_high(u64(@neighborhoods.size)))
}
