// How a paver is marked out for the saw.
import ./cutting { Cut, SawnPaver }
import ./geometry { Point, Ring, around, distance, point }
import ./piece { Format }
import ./saw { Strip }

// Each of a paver's pieces, with its shape where it lies on the paver.
pub fn shapes(paver: SawnPaver) -> List<(Cut, Ring)> {
  first = (paver.first, paver.first.piece.marks.map(mark => mark.point()))
  (second, strip) = paver.second else return [first]
  [first, (second, second.piece.marks.map(mark => strip.place(second.piece, mark).point()))]
}

// Two points on the line down the middle of a strip, which are well clear of the paver.
pub fn saw_line(strip: Strip) -> (Point, Point) {
  across = point(F64(strip.across.x), F64(strip.across.y))
  foot = across * (F64(strip.near + strip.far) / 2.0 / across.length_squared())
  along = across.perpendicular().normalize_or_zero() * 400.0
  (foot - along, foot + along)
}

// A length to measure along one of a paver's sides.
pub data Measure { length: Int, middle: Point, outward: Point }

// The stretches of the paver's own sides that a shape keeps. A whole side needs no measuring.
pub fn measures(shape: [Point], format: Format) -> List<Measure> {
  face = format.face()
  var found = List<Measure>()
  for side, start in face {
    way = around(face, side + 1) - start
    is_on_side = shape.map(corner => way.cross(corner - start) == 0.0)
    for first, corner in shape {
      if not is_on_side[first] or around(is_on_side, first - 1) { continue }
      var last = first
      while around(is_on_side, last + 1) { last += 1 }
      kept = around(shape, last) - corner
      if 0.0 < kept.length() < way.length() {
        outward = -way.perpendicular().normalize_or_zero()
        found.push(Measure {
          length: kept.length().to_int_clamped(),
          middle: corner + kept / 2.0,
          outward,
        })
      }
    }
  }

  found
}

// A straight cut may miss a piece's curve by this many millimetres.
const cut_slack = 5.0

// The further spots to cut to, where the measures aren't enough to mark a shape out.
pub fn dots(shape: [Point], format: Format) -> List<Point> {
  face = format.face()
  placed = face + measures(shape, format).flat_map(measure => measure.placed_ends(face))
  is_placed = shape.map(corner => is_among(placed, corner))
  given = List.filled_by(shape.size, i => Int(i)).filter(i => is_placed[i])
  geometry.landmarks(shape, if given.is_empty() { [0] } else { given }, cut_slack)
    .filter(i => not is_placed[i])
    .map(i => shape[i])
}

// A length says where its ends are only if it starts at a corner, or is in the middle of its side.
fn Measure.placed_ends(self, face: [Point]) -> List<Point> {
  along = @outward.perpendicular()
  ends = [-0.5, 0.5].map(share => @middle + along * (share * F64(@length)))

  // What comes off its two ends may differ by a millimetre, since marks are whole ones.
  is_centred = (@middle * 2.0 - face[2]).dot(along).abs().round() <= 1.0
  if is_centred or ends.any(end => is_among(face, end)) { ends } else { [] }
}

fn is_among(spots: [Point], spot: Point) -> Bool { spots.any(other => distance(other, spot) < 0.5) }
