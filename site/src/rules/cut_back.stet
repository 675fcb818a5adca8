// Cures bad pieces in the pattern by cutting back their neighbours.
import json { Json }
import ./geometry { Bounds, Pose }
import ./piece { Format, Piece, all_from, joint }
import ./splice { Splice, splices }

// Which pieces are bad enough to cut a neighbour back for.
pub table Cure | label: Str {
  off          | "Off"
  slivers      | "Slivers"
  small_pieces | "Small pieces too"
}

pub Cure is Json

// Most pieces are whole, and measuring them would slow every redraw.
pub fn Cure.covers(self, piece: Piece, limit: Int) -> Bool {
  match self {
    :off => false
    :slivers => not piece.is_whole() and piece.is_sliver(limit)
    :small_pieces => not piece.is_whole() and (piece.is_sliver(limit) or piece.is_small(limit))
  }
}

// The positions of the new piece, and of the rest of its neighbour if any stays.
pub data CutBack { joined: Size, rest: Size?, seam: Pose }

// The pattern's pieces once their cut-backs have been made.
pub data Layout { pieces: List<Piece>, cut_backs: List<CutBack> }

// A cut-back's pieces take the bad piece's place in the list, so they're numbered together.
pub fn Layout.new(take laid: List<Piece>, cure: Cure, limit: Int) -> Layout {
  claim if cure == :off {
    identical(result.pieces, laid) and result.cut_backs.is_empty()
  }

  // Each cut-back swaps its two pieces for its own, and every other piece is left as it was.
  claim if cure != :off {
    spec found = fates_of(laid, cure, limit)
    identical(result.pieces, outcome(laid, found, laid.size))
      and result.cut_backs.size == found.count(fate => fate is :cured(_, _))
  }

  // No sliver is ever added, and if only slivers are cured, each cut-back takes at least one away.
  claim slivers_among(result.pieces, limit)
      + (if cure == :slivers { result.cut_backs.size } else { 0 })
    <= slivers_among(laid, limit)
  claim every format: Format {
    if all_from(format, laid) { all_from(format, result.pieces) }
  }

  if cure == :off { return Layout { pieces: laid, cut_backs: [] } }

  var pieces = List<Piece>(), cut_backs = List<CutBack>()
  fates = fates_of(laid, cure, limit)
  for position, fate in fates {
    invariant identical(pieces, outcome(laid, fates, position))
    invariant cut_backs.size == fates[..position].count(it => it is :cured(_, _))
    invariant slivers_among(pieces, limit) + (if cure == :slivers { cut_backs.size } else { 0 })
      <= slivers_among(laid[..position], limit)

    match fate {
      :stays => pieces.push(laid[position])
      :helps(_) => {}
      :cured(_, splice) => {
        joined = pieces.size
        pieces.push(splice.joined)
        var rest: Size? = none
        if splice.rest is some(piece) {
          rest = pieces.size
          pieces.push(piece)
        }

        cut_backs.push(CutBack { joined, rest, seam: splice.seam })
      }
    }
  }

  Layout { pieces, cut_backs }
}

// What becomes of a piece. The two that a cut-back takes give each other's positions.
type Fate = stays | cured(neighbour: Size, splice: Splice) | helps(bad: Size)

// What's laid in place of the first `count` pieces.
spec fn outcome(laid: [Piece], fates: [Fate], count: Int) -> [Piece] {
  range_list(0, count).flat_map(position => match fates[position] {
    :stays => [laid[position]]
    :helps(_) => []
    :cured(_, splice) => if splice.rest is some(rest) {
      [splice.joined, rest]
    } else {
      [splice.joined]
    }
  })
}

pub spec fn slivers_among(pieces: [Piece], limit: Int) -> Int {
  pieces.count(piece => piece.is_sliver(limit))
}

// Each cut-back takes one bad piece and one neighbour, and no piece takes part in two.
spec fn are_paired(fates: [Fate]) -> Bool {
  every position, fate in fates {
    match fate {
      :stays => true
      :helps(bad) => bad < fates.size and fates[bad] is :cured(other, _) and other == position
      :cured(neighbour, _) =>
        neighbour < fates.size and fates[neighbour] is :helps(other) and other == position
    }
  }
}

// Only a piece of a kind that was chosen is cured, and what comes of it is fit to lay.
spec fn are_sound(fates: [Fate], laid: [Piece], cure: Cure, limit: Int) -> Bool {
  every position, fate in fates {
    if fate is :cured(neighbour, splice) {
      bad = laid[position]
      (cure != :off and bad.is_sliver(limit) or cure == :small_pieces and bad.is_small(limit))
        and splice.is_from(laid[neighbour].format)
        and leaves_fit_pieces(splice, bad, limit)
    }
  }
}

spec fn leaves_fit_pieces(splice: Splice, bad: Piece, limit: Int) -> Bool {
  is_fit(splice.joined, bad, limit)
    and if splice.rest is some(rest) { is_fit(rest, bad, limit) } else { true }
}

spec fn is_fit(piece: Piece, bad: Piece, limit: Int) -> Bool {
  not piece.is_sliver(limit) and not (bad.is_small(limit) and piece.is_small(limit))
}

fn fates_of(laid: [Piece], cure: Cure, limit: Int) -> List<Fate> {
  claim result.size == laid.size and are_paired(result) and are_sound(result, laid, cure, limit)

  var fates = List.filled(laid.size, Fate.stays)
  reaches = laid.map(piece => Bounds.of(piece.ring()).grown(F64(joint)))

  // A cut-back only takes ways away from the other pieces, so none needs a second try.
  for bad in queue(laid, cure, limit) {
    invariant fates.size == laid.size and are_paired(fates)
    invariant are_sound(fates, laid, cure, limit)

    if fates[bad] is not :stays { continue }
    var free = List<Size>()
    for other, reach in reaches {
      invariant every it in free { it < laid.size and it != bad and fates[it] is :stays }

      if reach.overlaps(reaches[bad]) and other != bad and fates[other] is :stays {
        free.push(other)
      }
    }

    (neighbour, splice) = best_way(laid, bad, free, limit) else continue
    fates[bad] = :cured(neighbour, splice)
    fates[neighbour] = :helps(bad)
  }

  fates
}

// The best way to cure a piece with one of some neighbours, and the neighbour that it takes.
fn best_way(laid: [Piece], bad: Size, neighbours: [Size], limit: Int) -> (Size, Splice)? {
  claim if result is some((neighbour, way)) {
    neighbours.has(neighbour)
      and way.is_from(laid[neighbour].format)
      and leaves_fit_pieces(way, laid[bad], limit)
  }

  var ways = List<(Size, Splice)>()
  for neighbour in neighbours {
    invariant every (other, way) in ways {
      neighbours.has(other) and way.is_from(laid[other].format)
    }

    ways += splices(laid[bad], laid[neighbour]).map(way => (neighbour, way))
  }

  ways
    .filter(((_, way)) => is_cured_by(laid[bad], way, limit))
    .min_by(((_, way)) => (-least_area(way), reading_order(way.joined)))
}

// The positions of the bad pieces, with the slivers first.
fn queue(laid: [Piece], cure: Cure, limit: Int) -> List<Size> {
  claim every position in result { position < laid.size and cure.covers(laid[position], limit) }

  var waiting = List<(Bool, (Int, Int), Size)>()
  for position, piece in laid {
    invariant every it in waiting { it.2 < laid.size and cure.covers(laid[it.2], limit) }

    if cure.covers(piece, limit) {
      waiting.push((not piece.is_sliver(limit), reading_order(piece), position))
    }
  }

  waiting.sorted().map(((_, _, position)) => position)
}

// Down the plan, and then from left to right. It's in whole millimetres, so that a level row is.
fn reading_order(piece: Piece) -> (Int, Int) {
  middle = geometry.centroid(piece.ring()).map(F64.round)
  (middle.y.to_int_clamped(), middle.x.to_int_clamped())
}

fn least_area(way: Splice) -> F64 {
  if way.rest is some(rest) { min(way.joined.area(), rest.area()) } else { way.joined.area() }
}

// A sliver's cure may leave a small piece, but a small piece's may not.
fn is_cured_by(bad: Piece, way: Splice, limit: Int) -> Bool {
  claim if result { leaves_fit_pieces(way, bad, limit) }

  way.pieces().all(piece => {
    not piece.is_sliver(limit) and (not piece.is_small(limit) or bad.is_sliver(limit))
  })
}
