// A house wall is a straight line across the garden, at some y. Nothing is paved above it.
import ./clip
import ./geometry { Bounds, Point, Ring, around, distance, perimeter }
import ./piece { Piece, all_from }

// What's left of a ring below the wall, which may be in several parts.
pub fn trim(ring: [Point], wall: Int?) -> List<Ring> {
  level = wall else return [ring]
  garden = Bounds { left: -100_000, top: F64(level), right: 100_000, bottom: 100_000 }
  clip.parts_in(garden, clip.edges_of(ring))
}

pub fn trim_piece(piece: Piece, wall: Int?) -> List<Piece> {
  claim all_from(piece.format, result)

  level = wall else return [piece]
  ring = piece.ring()
  if Bounds.of(ring).top >= F64(level) { return [piece] }
  trim(ring, wall).filter_map(part => {
    Piece.cut(piece.format, piece.pose, part.map(corner => piece.pose.to_inner(corner)))
  })
}

// An unbroken stretch of edging. One that isn't a loop goes from the wall and back to it.
pub data Run { length: F64, is_loop: Bool }

// The stretches of a trimmed ring's edge that aren't along the wall.
pub fn open_runs(ring: [Point], wall: Int?) -> List<Run> {
  is_along_wall = List.filled_by(ring.size, i => {
    wall is some(level) and max(ring[i].y, around(ring, i + 1).y) <= F64(level) + 0.001
  })

  start = is_along_wall.find(true) else return [Run { length: perimeter(ring), is_loop: true }]
  var runs = List<Run>(), length = 0.0
  for i in start + 1..=start + ring.size {
    if not around(is_along_wall, i) {
      length += distance(around(ring, i), around(ring, i + 1))
    } else if length > 0.0 {
      runs.push(Run { length, is_loop: false })
      length = 0.0
    }
  }

  runs
}
