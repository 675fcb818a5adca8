// Pieces for tests to share.
import ./geometry { Pose, point }
import ./piece { Format, Piece }

pub const block = Format { length: 200, width: 100 }
pub const unmoved = Pose { origin: point(0, 0), along: point(1, 0) }

pub fn shaped(corners: [(Int, Int)]) -> Piece? {
  Piece.cut(block, unmoved, corners.map(((x, y)) => point(F64(x), F64(y))))
}

// The left end of a block, cut from `top` along one side to `bottom` along the other.
pub fn left_end(top: Int, bottom: Int) -> Piece {
  shaped([(0, 0), (top, 0), (bottom, 100), (0, 100)]) else panic("that's too thin to be a piece")
}

// A piece that's cut from a paver which lies level, with its top left corner at this spot.
pub fn laid_at(x: F64, y: F64, corners: [(Int, Int)], format: Format = block) -> Piece {
  shape = corners.map(((along, down)) => point(F64(along), F64(down)))
  Piece.cut(format, Pose { ..unmoved, origin: point(x, y) }, shape) else panic("that's too thin")
}

pub fn box(left: Int, top: Int, right: Int, bottom: Int) -> List<(Int, Int)> {
  [(left, top), (right, top), (right, bottom), (left, bottom)]
}
