fn point(x: Int, y: Int) -> Point { Point { x: x * mm, y: y * mm } }
fn post(x: Int, y: Int) -> Block { Block(point(x, y), Direction.of(0), mm, mm) }

// The rig covers x from 635 to 1115, and y from 470 to 530.
fn sample(obstacles: List<Block> = []) -> Yard {
  Yard {
    size: point(2000, 1000),
    obstacles,
    rig: Rig { width: 60 * mm, lengths: [100 * mm, 200 * mm, 150 * mm] },
    start: Pose { at: point(1000, 500), heading: 0 },
    bay: Bay { at: point(635, 500), heading: 0 },
  }
}

test "a post against any unit's side is in the way" {
  x = each(640, 900, 1110)
  expect not sample([post(9, 9), post(x, 531)]).is_clear(sample().start)
  expect sample([post(9, 9), post(x, 532)]).is_clear(sample().start)
  expect not sample([post(x, 532)]).is_clear(sample().start, margin: mm)
}

test "the table's edges are in the way" {
  for (x, y) in [(365, 500), (1885, 500), (1000, 30), (1000, 970)] {
    expect not sample().is_clear(Pose { at: point(x, y), heading: 0 })
  }

  for (x, y) in [(366, 31), (1884, 969)] {
    expect sample().is_clear(Pose { at: point(x, y), heading: 0 })
  }
}

test "a rig can't curl into itself" {
  yard = Yard { ..sample(), rig: Rig { width: 60 * mm, lengths: List.filled(6, 100 * mm) } }
  expect yard.is_clear(Pose { ..yard.start, hitches: [40 * degree; 5] })
  expect not yard.is_clear(Pose { ..yard.start, hitches: [60 * degree; 5] })
}

test "a rig's trailers can't touch each other, far from the tractor" {
  lengths: rig.Lengths = [100 * mm, 500 * mm, 100 * mm, 100 * mm, 100 * mm, 100 * mm]
  yard = Yard { ..sample(), rig: Rig { width: 60 * mm, lengths } }
  side = each(-1, 1) * degree
  expect yard.is_clear(Pose { ..yard.start, hitches: [0, 0, 60 * side, 60 * side, 60 * side] })
  expect not yard.is_clear(Pose { ..yard.start, hitches: [0, 0, 85 * side, 85 * side, 85 * side] })
}

test "a rig is parked if its tail is near enough and straight enough" {
  yard = sample()
  expect yard.is_parked(Pose { at: point(1006, 508), heading: 360 * degree })
  expect not yard.is_parked(Pose { at: point(1007, 508), heading: 0 })
  expect yard.is_parked(yard.rig.straight_from(yard.bay.at, -3 * degree))
  expect not yard.is_parked(yard.rig.straight_from(yard.bay.at, -4 * degree))
}

test "a plan stops short of a dock" {
  expect sample().target().at == point(1000, 500)
  expect sample([post(634, 500)]).target().at == point(1005, 500)
}
