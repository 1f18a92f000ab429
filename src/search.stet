// Looks for routes. Backing into a bay is driving out of it, played backward. So one tree of moves
// grows from the start and another from the bay, and wherever they nearly meet, there's a route.
import ./grid { Bits, Layout }
import ./meeting { Meetings }
import ./moves { Move, Moves, Waypoints, sharpest_turn, steps_per_move, straight_ahead }
import ./rig { Pose }
import ./route { Gear, Leg, Route, Waypoint }
import ./store { Id, Node, PackedPose, Side, Store, bytes_per_node, no_node }
import ./yard { Yard }

// How closely a search looks. The grid's squares and the moves are percentages of a unit's length,
// and the margin that's kept from obstacles is a percentage of the rig's width. A rig that turns
// widely gets more headings than these.
pub table Detail | square: Int | headings: Int | hitches: Int | move: Int | margin: Int {
  rough          | 45          | 32            | 0            | 70        | 25
  medium         | 33          | 48            | 1            | 52        | 16
  fine           | 25          | 64            | 2            | 40        | 10
  finest         | 16          | 96            | 2            | 26        | 4
}

// The costs that decide which route is found first.
const move_cost = 8
const steering_cost = 2
const squeeze_cost = 8
const gear_change_cost = 48

// A node is favored by this much for each move's length that it's nearer to the other end. It's
// less than a move costs, so that a child is never due before its parent.
const pull = 6

// The grid has a layer for each tree in each gear. So the trees don't keep each other out of a
// cell, and a rig can back through one that it has driven forward through.
const layer_count = Side.all.size * Gear.all.size

fn layer_of(side: Side, gear: Gear) -> Int { Int(side) * Gear.all.size + Int(gear) }

pub type Search {
  yard: read Yard,
  moves: Moves,
  move_length: Int,
  margin: Size,
  layout: Layout,
  meetings: Meetings,
  visited: Bits,
  store: Store,
  examined: Size = 0,  // how many nodes have been checked for a meeting
  side_to_grow: Side = :start,
}

// Returns none if the budget can't hold the grid and both roots. The nodes get what the grid
// leaves.
pub fn Search.new(yard: Yard, detail: Detail, budget: Size) -> Search? {
  claim if result is some(search) { search.bytes() <= budget }

  // A short trailer swings quickly, so it needs short steps however long the others are.
  length = min(yard.rig.mean_length(), 2 * yard.rig.shortest_length())
  move_length = length * detail.move / 100
  moves = Moves(yard.rig, yard.parts, move_length)
  layout = Layout {
    size: yard.size,
    square: length * detail.square / 100,
    // A turning move has to reach another sector. Otherwise it can lose its cell to a straight
    // move every time, and a rig that turns widely never gets round.
    headings: max(detail.headings, moves.per_circle()),
    hitches: min(detail.hitches, yard.rig.trailer_count()),
    layers: layer_count,
  }

  words = layout.word_count()
  capacity = min((budget - 8 * words) / bytes_per_node, min(layout.bit_count(), no_node - 1))
  if capacity < 2 { return none }

  var search = Search {
    yard,
    moves,
    move_length,
    margin: yard.rig.width * detail.margin / 100,
    layout,
    meetings: Meetings(yard.rig, move_length),
    visited: Bits(words),
    store: Store(capacity),
  }

  search.plant(:start, yard.start)
  search.plant(:bay, yard.target())
  search
}

pub fn Search.bytes(self) -> Int { @visited.bytes() + @store.bytes() }
pub fn Search.pose_count(self) -> Int { @store.count }

fn Search.plant(edit self, side: Side, pose: Pose) {
  node = Node { pose: PackedPose.of(pose), side, is_tight: not @yard.is_clear_at(pose, @margin) }
  @store.add(node, @meetings.neighborhood(side, pose), 0)
}

// The roots are planted first, so each one's id is its side's number.
fn Search.root(self, side: Side) -> Node { @store.node(Id(Int(side))) }

pub type Outcome = met(start: Id, bay: Id) | no_moves_left | out_of_memory

// Grows the trees until they meet. It can be called again, for the next meeting.
pub fn Search.advance(edit self) -> Outcome {
  // A move is only ever dropped for want of room when the store is full, and it then stays full.
  claim if result is :no_moves_left { not @store.is_full() }
  claim if result is :out_of_memory { @store.is_full() }
  claim @bytes() == old @bytes()
  claim never allocates

  loop {
    while @examined < @store.count {
      id = Id(@examined)
      @examined += 1
      if @meetings.partner(@store, id) is some(other) {
        return if @store.node(id).side == :start { :met(id, other) } else { :met(other, id) }
      }
    }

    if @store.is_full() { return :out_of_memory }

    // The trees take turns.
    side = @side_to_grow
    @side_to_grow = side.other()
    next = @store.take_next(side) else @take_next_tight(side.other())
    (id, was_taken) = next else return :no_moves_left
    @expand(id, was_taken)
  }
}

// Once one tree has been everywhere that it can, the other could only reach it from a tight spot,
// where the first wasn't allowed to go. So the other goes on from its tight nodes alone, and from
// those that have just come out, since the first may have stopped up to a move short of them.
fn Search.take_next_tight(edit self, side: Side) -> (Id, Bool)? {
  loop {
    (id, was_taken) = try @store.take_next(side)
    node = @store.node(id)
    if node.is_root() or @store.node(node.parent).is_tight { return (id, was_taken) }
  }
}

// A node is expanded twice: first in its own gear, and later in the other. If both were tried at
// once, the costly moves would claim cells that cheaper ones were about to reach.
fn Search.expand(edit self, id: Id, changes_gear: Bool) {
  node = @store.node(id)
  gear = if changes_gear { node.move.gear.opposite() } else { node.move.gear }

  // The bay's root only drives out, so that every route ends by backing in.
  if not changes_gear and not node.is_bay_root() { @store.queue(id, gear_change_cost) }

  for turn in [0, -1, 1, -sharpest_turn, sharpest_turn] {
    if @store.is_full() { return }
    move = Move { gear, turn: i8(turn) }
    waypoints = @waypoints(node, move) else continue
    to = waypoints[steps_per_move].pose
    bit = @layout.bit_of(to, layer_of(node.side, gear)) else continue
    if @visited.has(bit) or not @is_clear_along(waypoints, node.is_tight) { continue }

    @visited.set(bit)
    is_tight = node.is_tight and not @yard.is_clear_at(to, @margin)
    child = Node { pose: PackedPose.of(to), parent: id, side: node.side, move, is_tight }
    @store.add(child, @meetings.neighborhood(node.side, to), @delay(node, child))
  }
}

// A rig may start bent, so it's pulling away for as long as it goes straight ahead from its start.
fn Search.waypoints(self, from: Node, move: Move) -> Waypoints? {
  pose = from.pose.unpacked()
  if move == straight_ahead and @is_straight_from_start(from) { return @moves.pull_away(pose) }
  @moves.waypoints(pose, move)
}

// Returns true if the node is the start, or every move from there to it is straight ahead.
fn Search.is_straight_from_start(self, end: Node) -> Bool {
  if end.side != :start { return false }
  var node = end
  while not node.is_root() and node.move == straight_ahead { node = @store.node(node.parent) }
  node.is_root()
}

// A rig that starts or ends in a tight spot may go without its margin, until it's in the open.
fn Search.is_clear_along(self, waypoints: Waypoints, is_tight: Bool) -> Bool {
  margin = if is_tight { 0 } else { @margin }
  for step in reverse 1..=steps_per_move {
    if not @yard.is_clear_at(waypoints[step].pose, margin) { return false }
  }

  true
}

fn Search.delay(self, parent: Node, child: Node) -> Int {
  goal = @root(parent.side.other()).pose.unpacked().at
  before = parent.pose.unpacked().at.distance_to(goal) * pull / @move_length
  after = child.pose.unpacked().at.distance_to(goal) * pull / @move_length
  steering = Int(child.move.turn - parent.move.turn).abs() * steering_cost
  move_cost + steering + Int(child.is_tight) * squeeze_cost + after - before
}

// Returns the route through a meeting.
pub fn Search.route(self, start: Id, bay: Id) -> Route {
  @legs_to(start) + @legs_to(bay).reversed().map(leg => leg.retraced())
}

// Drives the moves from a node's root again, since only their ends were kept.
fn Search.legs_to(self, end: Id) -> List<Leg> {
  var path = List<Node>(), node = @store.node(end)
  while not node.is_root() {
    path.push(node)
    node = @store.node(node.parent)
  }

  path.reverse()
  var legs = List<Leg>()
  for stretch in path.chunks_by(step => step.move.gear) {
    var waypoints = List<Waypoint>()
    for step in stretch {
      from = @store.node(step.parent)
      driven = @waypoints(from, step.move) else panic("a move couldn't be repeated")
      _ = waypoints.pop()  // The last move's end is this one's start.
      waypoints.extend(driven)
    }

    legs.push(Leg { gear: stretch[0].move.gear, waypoints })
  }

  legs
}
