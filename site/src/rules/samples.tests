// Pieces for tests to share.
import ./geometry { Pose, point }
import ./piece { Format, Piece }

pub const block = Format { length: 200, width: 100 }
pub const unmoved = Pose { origin: point(0, 0), along: point(1, 0) }

pub fn shaped(corners: [(Int, Int)]) -> Piece? {
  Piece.cut(block, unmoved, corners.map(((x, y)) => point(F64(x), F64(y))))
}

// The left end of a block, cut from `top` along one side to `bottom` along the other.
pub fn left_end(top: Int, bottom: Int) -> Piece {
  shaped([(0, 0), (top, 0), (bottom, 100), (0, 100)]) else panic("that's too thin to be a piece")
}
