import ./samples { origin, rig_with }
import ./units { Point, degree, mm }

fn after(moves: Moves, start: Pose, move: Move, count: Int) -> Pose? {
  var pose = copy start
  for _ in 0..count {
    pose = (try moves.waypoints(pose, move))[steps_per_move].pose
  }

  pose
}

test "a straight move goes its length" {
  moves = Moves(rig_with(2), Parts {}, 80 * mm)
  gear = each(Gear.all)
  expect after(moves, origin, Move { gear, turn: 0 }, 1)?.at
    == Point { x: gear.sign * 80 * mm, y: 0 }
}

test "backward moves settle into their bend, and don't fold the rig" {
  var rig = rig_with(each(1..=4))
  offsets = each([0, 0], [50, 80], [-25, -40], [50, -40])
  for i in 0..rig.trailer_count() { rig.couplings[i] = offsets[min(i, 1)] * mm }
  moves = Moves(rig, Parts {}, 80 * mm)
  turn: Turn = each(-1, 1)
  pose = after(moves, origin, Move { gear: :backward, turn }, 40) else panic("it folded")
  bend = moves.bends[turn + sharpest_turn]
  expect bend.hitches[0] * turn > 10 * degree
  for i, hitch in pose.hitches { expect (hitch - bend.hitches[i]).abs() < degree }
}

test "a move that bends a hitch too far is refused" {
  moves = Moves(rig_with(1), Parts {}, 80 * mm)
  expect after(moves, origin, Move { gear: :forward, turn: 2 }, 2) is not none
  expect after(moves, origin, Move { gear: :forward, turn: 2 }, 20) is none
}

test "a rig that starts nearly folded can pull straight" {
  moves = Moves(rig_with(1), Parts {}, 80 * mm)
  folded = Pose { ..origin, hitches: [59 * degree, 0, 0, 0, 0] }
  expect after(moves, folded, Move { gear: :forward, turn: 0 }, 1) is not none
  expect after(moves, folded, Move { gear: :backward, turn: 0 }, 1) is none
}

test "a bend may grow while the rig pulls away, but not past the limit" {
  moves = Moves(rig_with(2), Parts {}, 80 * mm)
  bent = Pose { ..origin, hitches: [45 * degree, 45 * degree, 0, 0, 0] }
  expect moves.waypoints(bent, straight_ahead) is none
  expect moves.pull_away(bent) is not none
  expect moves.pull_away(Pose { ..origin, hitches: [60 * degree, 60 * degree, 0, 0, 0] }) is none
}

test "a rig with stiff hitches can still turn" {
  moves = Moves(rig_with(2), Parts { hitch_limit: 20 * degree, sensor_step: 10 * degree }, 80 * mm)
  pose = after(moves, origin, Move { gear: :forward, turn: 1 }, 20) else panic("it was refused")
  expect pose.heading > 30 * degree
}

test "a short trailer on a long coupling still has bends that it can hold" {
  rig = Rig { width: 60 * mm, lengths: [2000 * mm, 40 * mm], couplings: [1000 * mm, 0, 0, 0, 0] }
  moves = Moves(rig, Parts {}, 20 * mm)
  for bend in moves.bends {
    circled = rig.rolled(Pose { ..origin, hitches: bend.hitches }, slope(bend.steering), mm)
    expect (circled.hitches[0] - bend.hitches[0]).abs() < degree / 100
  }

  expect moves.bends[0].hitches[0] < -10 * degree
}

test "the moves that are counted for a circle just complete one, for the most lopsided rigs" {
  rig = Rig { width: 60 * mm, lengths: [each(40, 2000) * mm, each(40, 2000) * mm] }
  (limit, step) = each((20, 10), (90, 1))
  parts = Parts {
    lock: each(10, 45) * degree,
    hitch_limit: limit * degree,
    sensor_step: step * degree,
  }

  moves = Moves(rig, parts, 10 * mm)
  sharpest_left = Move { gear: :forward, turn: sharpest_turn }
  turn = after(moves, origin, sharpest_left, 1)?.heading else panic("it was refused")
  expect (moves.per_circle() - 1) * turn < 360 * degree <= moves.per_circle() * turn
}
