// Cures bad pieces in the pattern by cutting back their neighbours.
import json { Json }
import ./geometry { Bounds, Pose }
import ./piece { Piece, joint }
import ./splice { Splice, splices }

// Which pieces are bad enough to cut a neighbour back for.
pub table Cure | label: Str {
  off          | "Off"
  slivers      | "Slivers"
  small_pieces | "Small pieces too"
}

pub Cure is Json

pub fn Cure.covers(self, piece: Piece, limit: Int) -> Bool {
  match self {
    :off => false
    :slivers => not piece.is_whole() and piece.is_sliver(limit)
    :small_pieces => not piece.is_whole() and (piece.is_sliver(limit) or piece.is_small(limit))
  }
}

// The positions of the new piece, and of the rest of its neighbour if any stays.
pub data CutBack { joined: Size, rest: Size?, seam: Pose }

// The pattern's pieces once their cut-backs have been made.
pub data Layout { pieces: List<Piece>, cut_backs: List<CutBack> }

// A cut-back's pieces take the bad piece's place in the list, so they're numbered together.
pub fn Layout.new(take laid: List<Piece>, cure: Cure, limit: Int) -> Layout {
  if cure == :off { return Layout { pieces: laid, cut_backs: [] } }

  var pieces = List<Piece>(), cut_backs = List<CutBack>()
  for position, fate in fates_of(laid, cure, limit) {
    match fate {
      :stays => pieces.push(laid[position])
      :helps(_) => {}
      :cured(_, splice) => {
        joined = pieces.size
        pieces.push(splice.joined)
        var rest: Size? = none
        if splice.rest is some(piece) {
          rest = pieces.size
          pieces.push(piece)
        }

        cut_backs.push(CutBack { joined, rest, seam: splice.seam })
      }
    }
  }

  Layout { pieces, cut_backs }
}

// What becomes of a piece. The two that a cut-back takes give each other's positions.
type Fate = stays | cured(neighbour: Size, splice: Splice) | helps(bad: Size)

fn fates_of(laid: [Piece], cure: Cure, limit: Int) -> List<Fate> {
  var fates = List.filled(laid.size, Fate.stays)
  reaches = laid.map(piece => Bounds.of(piece.ring()).grown(F64(joint)))

  // A cut-back only takes ways away from the other pieces, so none needs a second try.
  for bad in queue(laid, cure, limit) {
    if fates[bad] is not :stays { continue }
    var ways = List<(Size, Splice)>()
    for neighbour, reach in reaches {
      if not reach.overlaps(reaches[bad]) or neighbour == bad or fates[neighbour] is not :stays {
        continue
      }

      for way in splices(laid[bad], laid[neighbour]) {
        if is_cured_by(laid[bad], way, limit) { ways.push((neighbour, way)) }
      }
    }

    (neighbour, best) =
      ways.min_by(((_, way)) => (-least_area(way), reading_order(way.joined))) else continue
    fates[bad] = :cured(neighbour, best)
    fates[neighbour] = :helps(bad)
  }

  fates
}

// The positions of the bad pieces, with the slivers first.
fn queue(laid: [Piece], cure: Cure, limit: Int) -> List<Size> {
  var waiting = List<(Bool, (Int, Int), Size)>()
  for position, piece in laid {
    if cure.covers(piece, limit) {
      waiting.push((not piece.is_sliver(limit), reading_order(piece), position))
    }
  }

  waiting.sorted().map(((_, _, position)) => position)
}

// Down the plan, and then from left to right. It's in whole millimetres, so that a level row is.
fn reading_order(piece: Piece) -> (Int, Int) {
  middle = geometry.centroid(piece.ring()).map(F64.round)
  (middle.y.to_int_clamped(), middle.x.to_int_clamped())
}

fn least_area(way: Splice) -> F64 {
  if way.rest is some(rest) { min(way.joined.area(), rest.area()) } else { way.joined.area() }
}

// A sliver's cure may leave a small piece, but a small piece's may not.
fn is_cured_by(bad: Piece, way: Splice, limit: Int) -> Bool {
  way.pieces().all(piece => {
    not piece.is_sliver(limit) and (not piece.is_small(limit) or bad.is_sliver(limit))
  })
}
