// How a paver is marked out for the saw.
import ./cutting { Cut, SawnPaver }
import ./geometry { Point, Ring, around, distance, point }
import ./piece { Format }
import ./saw { Strip }

// Each of a paver's pieces, with its shape where it lies on the paver.
pub fn shapes(paver: SawnPaver) -> List<(Cut, Ring)> {
  first = (paver.first, paver.first.piece.shape())
  (second, strip) = paver.second else return [first]
  [first, (second, second.piece.marks.map(mark => strip.place(second.piece, mark).point()))]
}

// Two points on the line down the middle of a strip, which are well clear of the paver.
pub fn saw_line(strip: Strip) -> (Point, Point) {
  across = point(F64(strip.across.x), F64(strip.across.y))
  foot = across * (F64(strip.near + strip.far) / 2.0 / across.length_squared())
  along = across.perpendicular().normalize_or_zero() * 400.0
  (foot - along, foot + along)
}

// A length to measure along one of a paver's sides.
pub data Measure { length: Int, middle: Point, outward: Point }

// The stretches of the paver's own sides that a shape keeps. A whole side needs no measuring.
pub fn measures(shape: [Point], format: Format) -> List<Measure> {
  face = format.face()
  var found = List<Measure>()
  for side, start in face {
    way = around(face, side + 1) - start
    is_on_side = shape.map(corner => way.cross(corner - start) == 0.0)
    for first, corner in shape {
      if not is_on_side[first] or around(is_on_side, first - 1) { continue }
      var last = first
      while around(is_on_side, last + 1) { last += 1 }
      kept = around(shape, last) - corner
      if 0.0 < kept.length() < way.length() {
        outward = -way.perpendicular().normalize_or_zero()
        found.push(Measure {
          length: kept.length().to_int_clamped(),
          middle: corner + kept / 2.0,
          outward,
        })
      }
    }
  }

  found
}

// A straight cut may miss a piece's curve by this many millimetres, where that takes stone off.
const cut_slack = 5.0

// A shared picture has less, since its pieces' corners may be 1 mm out, and their cuts 1 mm more.
const shared_slack = 3.5

// Stone that's left on has to go in the joint, so there may be only this much.
const most_too_full = 2.0

// The further spots to cut to, where the measures aren't enough to mark a shape out. `pieces` are
// all those that will be cut to this shape, as they lie on the paver.
pub fn dots(shape: [Point], format: Format, pieces: [Ring]) -> List<Point> {
  face = format.face()
  lengths = measures(shape, format)
  placed = face + lengths.flat_map(measure => measure.placed_ends(face))
  is_placed = shape.map(corner => is_among(placed, corner))
  slack = if pieces.size == 1 { cut_slack } else { shared_slack }
  positions = List.filled_by(shape.size, i => Int(i))
  var marked = Marked {
    shape,
    laid_off: shape.map(corner => lengths.flat_map(measure => measure.spots_for(corner, face))),
    has_dot: shape.map(_ => false),
  }

  loop {
    given = positions.filter(i => is_placed[i] or marked.has_dot[i])
    marks = geometry.landmarks(shape, if given.is_empty() { [0] } else { given }, slack)
    for i in marks.filter(i => not is_placed[i]) { marked.has_dot[i] = true }
    wanted = marked.next_dots(marks, pieces)
    if wanted.is_empty() {
      return marks.filter(i => marked.has_dot[i]).map(i => shape[i])
    }

    for i in wanted { marked.has_dot[i.floor_mod(shape.size)] = true }
  }
}

// `laid_off` has the spots where a length might lead someone to put each corner, if it has no dot.
data Marked { shape: Ring, laid_off: List<List<Point>>, has_dot: List<Bool> }

// More corners to dot, for the first cut from mark to mark that leaves a piece too full.
fn Marked.next_dots(self, marks: [Int], pieces: [Ring]) -> List<Int> {
  for i, from in marks {
    next = around(marks, i + 1)
    to = if next > from { next } else { next + @shape.size }
    if not @is_too_full(from, to, pieces) { continue }
    start = around(@shape, from)
    way = around(@shape, to) - start
    between = List.filled_by(to - from - 1, step => from + 1 + step)
    if between.max_by(it => way.cross(around(@shape, it) - start)) is some(hollow) {
      return [hollow]
    }

    // The cut has no hollow, so it's the ends that have to be found more exactly.
    ends = [from, to].filter(end => @spots_for(end).any(spot => spot != around(@shape, end)))
    if not ends.is_empty() { return ends }
  }

  []
}

fn Marked.spots_for(self, position: Int) -> List<Point> {
  if around(@has_dot, position) { [] } else { around(@laid_off, position) }
}

// Whether any of the ways to read the figures between two marks makes a cut that's too full.
fn Marked.is_too_full(self, from: Int, to: Int, pieces: [Ring]) -> Bool {
  var spots: List<Point> = [around(@shape, from), around(@shape, to)]
  for position in from..=to {
    spots += @spots_for(position).filter(spot => not spots.has(spot))
  }

  for i, end in spots {
    if spots[..i].any(
      start => pieces.any(piece => geometry.strays(start, end, piece, most_too_full))
    ) {
      return true
    }
  }

  false
}

fn Measure.ends(self) -> List<Point> {
  [-0.5, 0.5].map(share => @middle + @outward.perpendicular() * (share * F64(@length)))
}

// How far it would have to slide to be in the middle of its side, if it looks to be there. What
// comes off its two ends may differ by a millimetre, since marks are whole ones.
fn Measure.slide_to_middle(self, face: [Point]) -> Point? {
  along = @outward.perpendicular()
  difference = (face[2] - @middle * 2.0).dot(along).round()
  if difference.abs() <= 1.0 { along * (difference / 2.0) } else { none }
}

// A length says where its ends are only if it starts at a corner, or is in the middle of its side.
fn Measure.placed_ends(self, face: [Point]) -> List<Point> {
  is_centred = @slide_to_middle(face) is not none
  if is_centred or @ends().any(end => is_among(face, end)) { @ends() } else { [] }
}

// Where this length may be taken to put a corner, if that's one of its ends.
fn Measure.spots_for(self, corner: Point, face: [Point]) -> List<Point> {
  if not is_among(@ends(), corner) { return [] }
  if @slide_to_middle(face) is some(slide) { [corner, corner + slide] } else { [corner] }
}

fn is_among(spots: [Point], spot: Point) -> Bool { spots.any(other => distance(other, spot) < 0.5) }
