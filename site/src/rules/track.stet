// A closed curve that's measured along its length, as with a tape.
import ./geometry { Point, Ring, around, distance }

pub type Track { ring: Ring, reached: List<F64>, pub readonly length: F64 }

// A place on a track, with the unit vector that points square into the patio from there.
pub data Station { place: Point, inward: Point }

pub fn Track.new(take ring: Ring) -> Track {
  var reached = List<F64>(), length = 0.0
  for i, corner in ring {
    reached.push(length)
    length += distance(corner, around(ring, i + 1))
  }

  Track { ring, reached, length }
}

// The tape may go round more than once.
pub fn Track.at(self, tape: F64) -> Station {
  along = tape.floor_mod(@length)
  i = @reached.partition_point(reached => reached <= along) - 1
  (from, to) = (@ring[i], around(@ring, i + 1))
  share = (along - @reached[i]) / distance(from, to)
  inward = @inward_at(i).mix(@inward_at(i + 1), share).normalize_or_zero()
  Station { place: from.mix(to, share), inward }
}

// Each side of a corner counts in inverse proportion to its length, which is exact on a circle.
fn Track.inward_at(self, corner: Int) -> Point {
  behind = around(@ring, corner) - around(@ring, corner - 1)
  ahead = around(@ring, corner + 1) - around(@ring, corner)
  forward = behind / behind.length_squared() + ahead / ahead.length_squared()
  forward.normalize_or_zero().perpendicular()
}
