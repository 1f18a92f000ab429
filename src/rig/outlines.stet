// The rectangles that a rig's bodies and bars cover.
part of rig

// Each hitch and axle, and each body's center and size, is rounded to a micrometer. This covers
// them all.
const placing_error = 10

pub type End = front | rear

// A unit is made of a body, and a bar at each end that needs one.
pub type Piece = body | bar(End)

// Returns true if each of a unit's pieces passes. A loop here would make a whole run 2% slower.
pub inline fn Rig.all_pieces(self, unit: Int, passes: fn(Piece) -> Bool) -> Bool {
  passes(:body)
    and (not @has_bar(unit, :front) or passes(:bar(:front)))
    and (not @has_bar(unit, :rear) or passes(:bar(:rear)))
}

pub fn Rig.pieces(self, unit: Int) -> List<Piece> {
  var pieces = List<Piece>()
  _ = @all_pieces(unit, piece => {
    pieces.push(piece)
    true
  })

  pieces
}

// Returns the rectangle that one of a unit's pieces covers, with a margin on every side.
pub inline fn Rig.outline(self, unit: Int, piece: Piece, axle: Axle, margin: Size = 0) -> Block {
  match piece {
    :body => @body(unit, axle, margin)
    :bar(end) => @bar(unit, end, axle, margin)
  }
}

// Returns a unit's rectangle, wheels included, with a margin on every side.
// It isn't `inline`, since the prover then can't follow the claims that name it.
pub fn Rig.body(self, unit: Int, axle: Axle, margin: Size) -> Block {
  shape = @shape(unit)
  strip(axle, -shape.rear, @lengths[unit] + shape.front, shape.width, margin + @rounding(shape))
}

// Returns true if a hitch is beyond this end of the unit's body. If a coupling is ahead of the body
// that it's on, it's on that unit's front bar.
pub inline fn Rig.has_bar(self, unit: Int, end: End) -> Bool {
  match end {
    :front => @shape(unit).front < 0
    :rear => unit < @trailer_count() and @couplings[unit] > @shape(unit).rear
  }
}

// Returns the bar that joins that hitch to the body, with a margin on every side.
pub fn Rig.bar(self, unit: Int, end: End, axle: Axle, margin: Size) -> Block {
  require @has_bar(unit, end)

  (shape, length) = (@shape(unit), @lengths[unit])
  extra = margin + @rounding(shape)
  match end {
    :front => strip(axle, length + shape.front, length, 0, extra)
    :rear => strip(axle, -@couplings[unit], -shape.rear, 0, extra)
  }
}

// Returns a rectangle on a unit's center line. Its ends are given by their distances ahead of the
// axle, and it's then grown on every side.
inline fn strip(axle: Axle, back: Int, front: Int, width: Size, extra: Size) -> Block {
  center = axle.at.moved(axle.facing, (back + front) / 2)
  Block(center, axle.facing, (front - back) / 2 + extra, width / 2 + extra)
}

// Returns as much as rounding could have moved any point of a unit. Its outline is grown by this,
// so that it's never too small.
inline fn Rig.rounding(self, shape: Shape) -> Size {
  to_corner = max(shape.front, shape.rear) + shape.width / 2
  chain = @lengths.sum() + @couplings.sum(coupling => coupling.abs())
  units.rounding_over(chain + max(to_corner, @width)) + placing_error
}
