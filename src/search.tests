import random
import ./block { Block }
import ./samples { point, rig_with }
import ./units { Direction, Point, degree, mm }
import ./yard { Bay }

const plenty = 4 << 20

fn corner_yard(obstacles: List<Block> = []) -> Yard {
  Yard {
    size: point(1600, 1200),
    obstacles,
    rig: rig_with(1),
    start: Pose { at: point(300, 700), heading: 0 },
    bay: Bay { at: point(700, 50), heading: 90 * degree },
  }
}

fn search_in(yard: Yard, budget: Size) -> Search {
  Search(yard, :rough, budget) else panic("the grid didn't fit")
}

test "a route leads from the start, through clear poses, and backs into the bay" {
  yard = corner_yard([Block(point(500, 200), Direction.of(0), 100 * mm, 200 * mm)])
  var search = search_in(yard, plenty)
  for _ in 0..3 {
    :met(start, bay) = search.advance() else panic("no route was found")
    route = search.route(start, bay)
    last = route[route.size - 1]
    expect route[0].waypoints[0].pose == yard.start
    expect last.gear == :backward and yard.is_parked(last.waypoints[last.waypoints.size - 1].pose)

    waypoints = route.flat_map(leg => leg.waypoints)
    expect waypoints.all(waypoint => yard.is_clear_at(waypoint.pose, 14 * mm))
    for i in 1..waypoints.size {
      expect waypoints[i].pose.at.distance_to(waypoints[i - 1].pose.at) < search.move_length
    }
  }
}

test "a wall across the table leaves no moves" {
  yard = corner_yard([Block(point(800, 500), Direction.of(0), 800 * mm, mm)])
  var search = search_in(yard, plenty)
  expect search.advance() == :no_moves_left
}

test "a small budget runs out, and isn't exceeded" {
  yard = corner_yard()
  expect Search(yard, :rough, each(0, 1000)) is none
  budget = each(9000, 12_345)
  var search = search_in(yard, budget)
  expect search.advance() == :out_of_memory and search.advance() == :out_of_memory
  expect budget - bytes_per_node < search.bytes() <= budget
}

// A straight lane, with an alley at one end whose walls are `gap` from the rig's sides.
fn lane_yard(lane: Int, depth: Int, alley: Int, gap: Int, alley_holds: Side) -> Yard {
  length = alley + lane
  middle = if alley_holds == :bay { alley / 2 } else { length - alley / 2 }
  Yard {
    size: point(length, depth),
    obstacles: [-1, 1].map(side => {
      Block(point(middle, depth / 2 + side * (30 + gap)), Direction.of(0), alley / 2 * mm, 0)
    }),
    rig: rig_with(1),
    start: Pose { at: point(length - 150, depth / 2), heading: 0 },
    bay: Bay { at: point(50, depth / 2), heading: 0 },
  }
}

fn meets(yard: Yard, detail: Detail) -> Bool {
  var search = Search(yard, detail, 2 << 20) else panic("the grid didn't fit")
  search.advance() is :met(_, _)
}

test "a straight, clear way into the bay is always found" (seed: u32, alley_holds: Side) {
  var rng = random.new(seed)
  (lane, depth) = (rng.between(500, 800), 2 * rng.between(50, 70))
  yard = lane_yard(lane, depth, rng.between(400, 15_000), rng.between(1, 20), alley_holds)
  expect Detail.all.any(detail => meets(yard, detail))
}

test "a tree that comes out of an alley between two of the other's nodes still meets it" {
  expect meets(lane_yard(642, 108, 8834, 3, :start), :rough)
}

// On the rough grid, a move that turns takes the cell that the straight one needs.
test "a way that one grid misses is found on the next" {
  expect meets(lane_yard(642, 124, 11_295, 12, :start), :medium)
}
