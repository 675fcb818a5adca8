// Pieces for tests to share.
import ./cutting { Cut, SawnPaver }
import ./geometry { Pose, Ring, point }
import ./piece { Format, Mark, Piece }
import ./saw { Strip }

pub const block = Format { length: 200, width: 100 }
pub const unmoved = Pose { origin: point(0, 0), along: point(1, 0) }

pub fn points(pairs: [(Int, Int)]) -> Ring { pairs.map(((x, y)) => point(F64(x), F64(y))) }

pub fn shaped(corners: [(Int, Int)]) -> Piece? { Piece.cut(block, unmoved, points(corners)) }

// The left end of a block, cut from `top` along one side to `bottom` along the other.
pub fn left_end(top: Int, bottom: Int) -> Piece {
  shaped([(0, 0), (top, 0), (bottom, 100), (0, 100)]) else panic("that's too thin to be a piece")
}

// A piece that's cut from a paver which lies level, with its top left corner at this spot.
pub fn laid_at(x: F64, y: F64, corners: [(Int, Int)], format: Format = block) -> Piece {
  Piece.cut(format, Pose { ..unmoved, origin: point(x, y) }, points(corners))
    else panic("that's too thin")
}

pub fn box(left: Int, top: Int, right: Int, bottom: Int) -> List<(Int, Int)> {
  [(left, top), (right, top), (right, bottom), (left, bottom)]
}

fn numbered(number: Int, corners: [(Int, Int)]) -> Cut {
  piece = laid_at(0.0, 0.0, corners)
  Cut { name: "{number}", number, position: 0, piece, is_sliver: piece.is_sliver(30) }
}

// A block that gives one piece.
pub fn sawn(corners: [(Int, Int)], number: Int = 1) -> SawnPaver {
  SawnPaver { first: numbered(number, corners), second: none, is_border: false }
}

// A block that gives two pieces. The saw goes where there's most room between them.
pub fn sawn_in_two(
  first: [(Int, Int)],
  second: [(Int, Int)],
  numbers: (Int, Int) = (1, 2),
  turns_second: Bool = false,
) -> SawnPaver {
  (paver, cut) = (sawn(first, numbers.0), numbered(numbers.1, second))
  placed =
    cut.piece.marks.map(it => if turns_second { Mark { x: 200 - it.x, y: 100 - it.y } } else { it })
  strip = saw.strip_between(paver.first.piece.marks, placed, 1) else panic("the pieces touch")
  SawnPaver { ..paver, second: (cut, Strip { ..strip, turns_second }) }
}
