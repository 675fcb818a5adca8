// How a paver is marked out for the saw.
import ./geometry { Point, Ring, around, distance, point }
import ./piece { Format }
import ./saw { Strip }

// Two points on the line down the middle of a strip, which are well clear of the paver.
pub fn saw_line(strip: Strip) -> (Point, Point) {
  across = point(F64(strip.across.x), F64(strip.across.y))
  foot = across * (F64(strip.near + strip.far) / 2.0 / across.length_squared())
  along = across.perpendicular().normalize_or_zero() * 400.0
  (foot - along, foot + along)
}

// A length to measure along one of a paver's sides.
pub data Measure { length: Int, middle: Point, outward: Point }

// The stretches of the paver's own sides that a shape keeps. A whole side needs no measuring.
pub fn measures(shape: [Point], format: Format) -> List<Measure> {
  face = format.face()
  var found = List<Measure>()
  for side, start in face {
    way = around(face, side + 1) - start
    is_on_side = shape.map(corner => way.cross(corner - start) == 0.0)
    for first, corner in shape {
      if not is_on_side[first] or around(is_on_side, first - 1) { continue }
      var last = first
      while around(is_on_side, last + 1) { last += 1 }
      kept = around(shape, last) - corner
      if 0.0 < kept.length() < way.length() {
        outward = -way.perpendicular().normalize_or_zero()
        found.push(Measure {
          length: kept.length().to_int_clamped(),
          middle: corner + kept / 2.0,
          outward,
        })
      }
    }
  }

  found
}

// A straight cut may miss a piece's curve by this many millimetres, where that takes stone off.
const cut_slack = 5.0

// A shared picture has less, since its pieces' corners may be 1 mm out, and their cuts 1 mm more.
const shared_slack = 3.5

// Stone that's left on has to go in the joint, so there may be only this much.
const most_too_full = 2.0

// The further spots to cut to, where the measures aren't enough to mark out a piece that's drawn
// just as it is.
pub fn dots(piece: [Point], format: Format) -> List<Point> {
  dots_to_fit(piece, format, [piece], cut_slack)
}

// The dots for one shape that all of these pieces will be cut to.
pub fn shared_dots(shape: [Point], format: Format, pieces: [Ring]) -> List<Point> {
  dots_to_fit(shape, format, pieces, shared_slack)
}

// Each round dots enough corners that no cut takes too much off, and then mends one that leaves too
// much on. That splits or moves the cut, so the next round has to look again.
fn dots_to_fit(shape: [Point], format: Format, pieces: [Ring], slack: F64) -> List<Point> {
  (lengths, face) = (measures(shape, format), format.face())
  var corners = shape.map(spot => Corner(spot, lengths, face))
  loop {
    marks = dot_the_curves(edit corners, shape, slack)
    wanted = first_mend(corners, marks, pieces)
      else return marks.filter(i => corners[i].found_by == :dot).map(i => shape[i])
    for i in wanted { corners[i].give_dot() }
  }
}

// How someone with a tape finds a corner. The paver's own corners count as measured.
type Finding = nothing | measure | dot

// A corner of the shape. `readings` are the spots where its lengths might lead someone to put it.
data Corner { spot: Point, found_by: Finding, readings: List<Point> }

fn Corner.new(spot: Point, lengths: [Measure], face: [Point]) -> Corner {
  own = lengths.filter(length => is_among(length.ends(), spot))
  is_measured = is_among(face, spot) or own.any(length => length.has_a_place(face))
  Corner {
    spot,
    found_by: if is_measured { :measure } else { :nothing },
    readings: own.flat_map(length => length.readings_of(spot, face)),
  }
}

// A dot says just where it is, so its lengths can't mislead anyone.
fn Corner.give_dot(edit self) {
  @found_by = :dot
  @readings.clear()
}

// Dots whichever corners it takes for straight cuts to come within `slack` of all the rest. Gives
// the positions of the marks that those cuts join, in order round the shape.
fn dot_the_curves(edit corners: [Corner], shape: [Point], slack: F64) -> List<Int> {
  found = List.filled_by(shape.size, i => Int(i)).filter(i => corners[i].found_by != :nothing)
  marks = geometry.landmarks(shape, if found.is_empty() { [0] } else { found }, slack)
  for i in marks {
    if corners[i].found_by == :nothing { corners[i].give_dot() }
  }

  marks
}

// The corners to dot next, for the first cut that leaves a piece too full and can be mended. A cut
// is given as the positions of all the corners that it passes, from one mark to the next.
fn first_mend(corners: [Corner], marks: [Int], pieces: [Ring]) -> List<Int>? {
  for i, from in marks {
    next = around(marks, i + 1)
    to = if next > from { next } else { next + corners.size }
    cut = List.filled_by(to - from + 1, step => (from + step) % corners.size)
    if not is_too_full(corners, cut, pieces) { continue }
    (start, end) = (corners[from].spot, corners[next].spot)
    hollow = cut[1..cut.size - 1].max_by(it => (end - start).cross(corners[it].spot - start))
    if hollow is some(deepest) { return [deepest] }

    // The cut has no hollow, so it's the ends that have to be found more exactly.
    misread = cut.filter(it => corners[it].readings.any(spot => spot != corners[it].spot))
    if not misread.is_empty() { return misread }
  }

  none
}

// Whether any of the ways to read the figures along a cut leaves a piece too full.
fn is_too_full(corners: [Corner], cut: [Int], pieces: [Ring]) -> Bool {
  var spots: List<Point> = [corners[cut[0]].spot, corners[cut[cut.size - 1]].spot]
  for position in cut {
    spots += corners[position].readings.filter(spot => not spots.has(spot))
  }

  for i, end in spots {
    for start in spots[..i] {
      if pieces.any(piece => geometry.strays(start, end, piece, most_too_full)) { return true }
    }
  }

  false
}

fn Measure.ends(self) -> List<Point> {
  [-0.5, 0.5].map(share => @middle + @outward.perpendicular() * (share * F64(@length)))
}

// How far it would have to slide to be in the middle of its side, if it looks to be there. What
// comes off its two ends may differ by a millimetre, since marks are whole ones.
fn Measure.slide_to_middle(self, face: [Point]) -> Point? {
  along = @outward.perpendicular()
  difference = (face[2] - @middle * 2.0).dot(along).round()
  if difference.abs() <= 1.0 { along * (difference / 2.0) } else { none }
}

// A length says where its ends are only if it starts at a corner, or is in the middle of its side.
fn Measure.has_a_place(self, face: [Point]) -> Bool {
  @slide_to_middle(face) is not none or @ends().any(end => is_among(face, end))
}

// One of its ends may be put where it belongs, or where it would be if the length were centred.
fn Measure.readings_of(self, end: Point, face: [Point]) -> List<Point> {
  if @slide_to_middle(face) is some(slide) { [end, end + slide] } else { [end] }
}

fn is_among(spots: [Point], spot: Point) -> Bool { spots.any(other => distance(other, spot) < 0.5) }
