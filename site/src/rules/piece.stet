// A piece of paving: a whole paver, or the part of one that's left after cutting.
import json { Json }
import ./geometry { Point, Pose, Ring, point }
import ./waist

// The gap between neighbouring pieces, in millimetres.
pub const joint = 3

// A gap that's thinner than this is brushed full of sand, and gets no piece.
pub const thinnest_piece = 5

pub const longest_paver = 300

pub type Length = Int where 150 <= it <= longest_paver, "A paver is 150 to 300 mm long."
pub type Width = Int where 50 <= it <= 200, "A paver is 50 to 200 mm wide."

// The size of a paver's face, in millimetres.
pub data Format { length: Length, width: Width }
pub Format is Json

pub fn Format.face(self) -> Ring {
  geometry.Bounds { left: 0, top: 0, right: F64(@length), bottom: F64(@width) }.corners()
}

// Whether the line between two spots on the face lies along one of its four sides.
pub fn Format.has_side_through(self, from: Point, to: Point) -> Bool {
  from.x == to.x and (to.x == 0.0 or to.x == F64(@length))
    or from.y == to.y and (to.y == 0.0 or to.y == F64(@width))
}

// A spot on a paver's face, in whole millimetres along and across it.
pub data Mark { x: Offset, y: Offset }
pub type Offset = Int where 0 <= it <= longest_paver

pub fn Mark.point(self) -> Point { point(F64(@x), F64(@y)) }

pub fn shape_of(marks: [Mark]) -> Ring { marks.map(mark => mark.point()) }

// A piece's shape is marked out on the paver that it's cut from, and its pose says where that
// paver would lie in the garden. The plan is drawn from the very marks that the rules check.
pub type Piece {
  pub readonly format: Format,
  pub readonly marks: List<Mark>,
  pub readonly pose: Pose,
}
  // No piece is bigger than its paver.
  claim every mark in @marks { mark.x <= @format.length and mark.y <= @format.width }

// Whether all of these pieces are marked on this size of paver.
pub spec fn all_from(format: Format, pieces: [Piece]) -> Bool {
  every piece in pieces { piece.format == format }
}

pub fn Piece.whole(format: Format, pose: Pose) -> Piece {
  claim result.format == format

  (x, y) = (format.length, format.width)
  marks: List<Mark> = [Mark { x: 0, y: 0 }, Mark { x, y: 0 }, Mark { x, y }, Mark { x: 0, y }]
  Piece { format, marks, pose }
}

// The piece with this shape, which is measured on the paver's face. It's none if the shape is too
// thin to need a piece.
pub fn Piece.cut(format: Format, pose: Pose, shape: [Point]) -> Piece? {
  claim if result is some(piece) { piece.format == format }

  var marks = List<Mark>()
  for corner in shape {
    x = corner.x.round().to_int(0, format.length) else panic("a shape runs off its paver's end")
    y = corner.y.round().to_int(0, format.width) else panic("a shape runs off its paver's side")
    mark = Mark { x, y }
    if not marks.has(mark) { marks.push(mark) }
  }

  piece = Piece { format, marks, pose }
  if piece.area() < 1.0 or piece.is_thinner_than(thinnest_piece) { return none }
  if piece.is_whole() { Piece.whole(format, pose) } else { piece }
}

// The piece's corners on its paver.
pub fn Piece.shape(self) -> Ring { shape_of(@marks) }

pub fn Piece.area(self) -> F64 { geometry.area(@shape()) }

pub fn Piece.is_whole(self) -> Bool { @area() == F64(@format.length * @format.width) }

// The piece's corners in the garden.
pub fn Piece.ring(self) -> Ring { @marks.map(mark => @pose.to_outer(mark.point())) }

// This is the one rule for slivers, wherever they're counted or marked.
pub fn Piece.is_sliver(self, limit: Int) -> Bool {
  @is_thinner_than(limit) or @waist() is some(width) and width < limit
}

// A small piece is no sliver, but is under a quarter of its paver.
pub fn Piece.is_small(self, limit: Int) -> Bool {
  4.0 * @area() < F64(@format.length * @format.width) and not @is_sliver(limit)
}

// The width of the piece's narrowest waist, in whole millimetres, if it has one.
pub fn Piece.waist(self) -> Int? {
  // Most pieces are whole, and measuring them would slow every redraw.
  if @is_whole() { return none }
  waist.narrowest(@shape())
}

// Whether the piece would pass through a gap that's narrower than the limit.
pub fn Piece.is_thinner_than(self, limit: Int) -> Bool { @thickness() < F64(limit) }

// The narrowest gap that the piece would pass through. On its way through, two of its corners
// slide along one side of the gap, so it's enough to try each pair.
pub fn Piece.thickness(self) -> F64 {
  var thinnest = F64(min(@format.length, @format.width))
  for i, from in @marks {
    for to in @marks[..i] {
      thinnest = min(thinnest, @breadth_across(from.point(), to.point()))
    }
  }

  thinnest
}

fn Piece.breadth_across(self, from: Point, to: Point) -> F64 {
  line = to - from
  var low = 0.0, high = 0.0
  for mark in @marks {
    side = line.cross(mark.point() - from)
    low = min(low, side)
    high = max(high, side)
  }

  (high - low) / line.length()
}
