// A house wall is a straight line across the garden, at some y. Nothing is paved above it.
import ./clip
import ./geometry { Bounds, Point, Ring }
import ./piece { Piece, all_from }

// What's left of a ring below the wall, which may be in several parts.
pub fn trim(ring: [Point], wall: Int?) -> List<Ring> {
  level = wall else return [ring]
  garden = Bounds { left: -100_000, top: F64(level), right: 100_000, bottom: 100_000 }
  clip.parts_in(garden, clip.edges_of(ring))
}

pub fn trim_piece(piece: Piece, wall: Int?) -> List<Piece> {
  claim all_from(piece.format, result)

  level = wall else return [piece]
  ring = piece.ring()
  if Bounds.of(ring).top >= F64(level) { return [piece] }
  trim(ring, wall).filter_map(part => {
    Piece.cut(piece.format, piece.pose, part.map(corner => piece.pose.to_inner(corner)))
  })
}

// The length of a trimmed ring's edge, leaving out the part along the wall.
pub fn open_length(ring: [Point], wall: Int?) -> F64 {
  level = wall else return geometry.perimeter(ring)
  var length = 0.0
  for i, from in ring {
    to = geometry.around(ring, i + 1)
    if max(from.y, to.y) > F64(level) + 0.001 { length += geometry.distance(from, to) }
  }

  length
}
