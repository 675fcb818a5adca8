// The shape of a cut-back: a bad piece takes half of a neighbour's place, and the rest stays.
//
// It's worked out from a corner of the neighbour's paver, with x along a long side. Every piece of
// the pattern is square to that frame, so its marks are whole millimetres there too.
import ./clip { Edge }
import ./geometry { Bounds, Point, Pose, Ring, around, distance, point, turns_of }
import ./piece { Format, Piece, joint, thinnest_piece }

// The split may move this many millimetres to line up with the bad piece's side.
const leeway = 3.0

// Where the patio's edge crosses a joint within this many millimetres, a straight line will do.
const short_crossing = 15.0

// `seam` is the middle of the joint between the two pieces, with its x axis across that joint. If
// nothing stays, it's in the joint that the new piece has closed.
pub data Splice { joined: Piece, rest: Piece?, seam: Pose }

pub fn Splice.pieces(self) -> List<Piece> {
  if @rest is some(rest) { [@joined, rest] } else { [@joined] }
}

pub spec fn Splice.is_from(self, format: Format) -> Bool {
  @joined.format == format and if @rest is some(rest) { rest.format == format } else { true }
}

// Each way to join a piece to half of another, so that it has no notch and fits on a paver. There's
// none unless they face each other across a joint.
pub fn splices(bad: Piece, neighbour: Piece) -> List<Splice> {
  claim every way in result { way.is_from(neighbour.format) }

  // A square paver has four long sides, and so it's split either way.
  sides_of(neighbour.format.face())
    .filter(side => side.length == F64(neighbour.format.length))
    .filter_map(side => splice(bad, neighbour, neighbour.pose.carry(side.frame)))
}

// The half that's taken is the one at the frame's origin.
fn splice(bad: Piece, neighbour: Piece, frame: Pose) -> Splice? {
  claim if result is some(way) { way.is_from(neighbour.format) }

  format = neighbour.format
  middle = F64(format.length / 2)

  // The search asks about many halves that are out of reach, and this turns those away quickly.
  reach = Bounds { left: 0, top: 0, right: middle, bottom: F64(format.width) }.grown(F64(joint + 1))
  if not reach.overlaps(Bounds.of(bad.ring().map(corner => frame.to_inner(corner)))) { return none }

  place = seen_from(frame, bad.pose, format.face())
  shape = turns_of(seen_from(frame, bad.pose, bad.shape()))
  stone = clip.edges_of(seen_from(frame, neighbour.pose, neighbour.shape()))
  lined_up = Bounds.of(place).right
  var splits: List<F64> = [middle]
  if 0.0 < (lined_up - middle).abs() <= leeway { splits.push(lined_up) }
  for split in splits {
    // A part that's too thin for a piece is left to the sand, on either side of the split.
    var parts = parts_between(stone, -1.0, split).sorted_by(part => geometry.area(part))
    half = parts.pop() else continue
    if parts.any(part => mark_out(format, frame, part) is not none) { continue }
    var corners = Bounds { left: 0, top: 0, right: split, bottom: F64(format.width) }.corners()
    corners.extend(place)
    (ring, closed) = join(half, shape, corners) else continue
    joined = try mark_out(format, frame, ring)

    rests = parts_between(stone, split + F64(joint), F64(format.length + 1))
      .filter_map(part => mark_out(format, frame, part))
    if rests.size > 1 { return none }
    seam = if rests.is_empty() { closed } else { seam_at(split, half) }
    return Splice { joined, rest: rests.first(), seam: frame.carry(seam) }
  }

  none
}

// A row of bricks can be half a millimetre off the next one's marks. Such a shape is rounded
// inward, so that it takes nothing from a joint and doesn't grow past the patio's edge.
fn seen_from(frame: Pose, pose: Pose, shape: [Point]) -> Ring {
  seen = shape.map(it => frame.to_inner(pose.to_outer(it)).map(x => (2.0 * x).round() / 2.0))
  List.filled_by(seen.size, i => {
    rounded_inward(seen[i], around(seen, i - 1) - seen[i], around(seen, i + 1) - seen[i])
  })
}

// `back` and `ahead` are the corner's two sides.
fn rounded_inward(corner: Point, back: Point, ahead: Point) -> Point {
  row = (corner - corner.map(F64.floor)) * 2.0
  is_tip = row.cross(back) * row.cross(ahead) > 0.0 and ahead.cross(back) > 0.0
  if not is_tip {
    return rounded_toward(corner, (ahead - back).perpendicular())
  }

  // A tip has no room to move along the row, so it draws back to where it's a millimetre wide.
  var sides = [back, ahead].map(side => side / row.cross(side).abs())
  sides.sort_by(side => side.length())
  across = sides[1] - sides[0]
  deepest = min(row.cross(back).abs(), row.cross(ahead).abs())
  rounded_toward(corner + sides[0] * min((1.0 / across.length()).ceil(), deepest), across)
}

fn rounded_toward(spot: Point, way: Point) -> Point {
  (low, high) = (spot.map(F64.floor), spot.map(F64.ceil))
  point(if way.x > 0.0 { high.x } else { low.x }, if way.y > 0.0 { high.y } else { low.y })
}

// Clipping moves each mark by a hair, which is taken out again. Where the split crosses the patio's
// edge, the new corner is rounded inward, since that edge has been rounded once already.
fn parts_between(stone: [Edge], left: F64, right: F64) -> List<Ring> {
  window = Bounds { left, top: -1, right, bottom: F64(piece.longest_paver + 1) }
  parts = clip.parts_in(window, stone).map(part => List.filled_by(part.size, i => {
    inward = (around(part, i + 1) - around(part, i - 1)).perpendicular()
    rounded_toward(part[i].map(x => (8.0 * x).round() / 8.0), inward)
  }))

  parts.map(part => turns_of(part)).filter(part => not part.is_empty())
}

fn seam_at(split: F64, half: [Point]) -> Pose {
  middle = Bounds.of(half.filter(corner => corner.x == split)).middle()
  Pose { origin: point(split + F64(joint) / 2.0, middle.y), along: point(1, 0) }
}

// Runs two shapes together across the joint between them, and gives that joint's middle too. It's
// none if they don't meet there, or if they'd make a notch.
fn join(half: [Point], bad: [Point], place_corners: [Point]) -> (Ring, Pose)? {
  for i, side in sides_of(half) {
    for j in 0..bad.size {
      // The two rings go opposite ways along the joint.
      (from, to) = (side.frame.to_inner(around(bad, j + 1)), side.frame.to_inner(bad[j]))
      (start, end) = (max(from.x, 0.0), min(to.x, side.length))
      if from.y != -F64(joint) or to.y != -F64(joint) or start >= end { continue }

      (first, second) = (half[i + 1..] + half[..=i], bad[j + 1..] + bad[..=j])
      there = try crossing(first, second, place_corners)
      back = try crossing(second, first, place_corners)
      middle = Pose { origin: point(start + end, -F64(joint)) / 2.0, along: point(0, 1) }
      return (turns_of(first + there + second + back), side.frame.carry(middle))
    }
  }

  none
}

// Any corner that's needed to cross the joint from the end of one outline to the start of the
// other. It's none if one runs on past a corner of the other's place, which would make a notch.
fn crossing(leaving: [Point], arriving: [Point], place_corners: [Point]) -> List<Point>? {
  (from, to) = (around(leaving, -1), arriving[0])
  outward = (from - leaving[0]) / distance(from, leaving[0])
  overhang = (to - from).dot(outward)
  if overhang == 0.0 { return [] }
  (inner, outer) = if overhang > 0.0 { (from, to) } else { (to, from) }
  if place_corners.has(inner) { return none }

  // So it's the patio's edge that ends the shorter one. At a hollow, a long straight line to the
  // other would leave the patio, and then the edge is carried on as it was going.
  if overhang.abs() <= short_crossing { return [] }
  across = (outer - inner - outward * overhang.abs()) / F64(joint)
  depth = F64(thinnest_piece)
  found = if overhang > 0.0 {
    leaving.last_where(corner => (inner - corner).dot(across) >= depth)
  } else {
    arriving.first_where(corner => (inner - corner).dot(across) >= depth)
  }

  behind = found else return []
  slope = max((inner - behind).dot(outward) / (inner - behind).dot(across), 0.0)
  run = (slope * F64(joint)).round()
  bulge = (overhang.abs() - run) * F64(joint) / distance(inner, outer)
  if bulge > 1.0 { [inner + across * F64(joint) + outward * run] } else { [] }
}

// Puts a shape in whichever corner of a paver keeps the most of the paver's own sides. It's none if
// the shape won't fit either way round, or is too thin to need a piece.
fn mark_out(format: Format, frame: Pose, shape: [Point]) -> Piece? {
  claim if result is some(piece) { piece.format == format }

  box = sides_of(Bounds.of(shape).corners())
  var poses = List<Pose>()
  for i, side in box {
    spare = F64(format.length) - side.length
    if spare < 0.0 or around(box, i + 1).length > F64(format.width) { continue }
    poses.extend([Pose { ..side.frame, origin: side.frame.to_outer(point(-spare, 0)) }, side.frame])
  }

  pose = try poses.max_by(it => kept_length(format, shape.map(corner => it.to_inner(corner))))
  Piece.cut(format, frame.carry(pose), shape.map(corner => pose.to_inner(corner)))
}

fn kept_length(format: Format, shape: [Point]) -> F64 {
  var kept = 0.0
  for i, from in shape {
    to = around(shape, i + 1)
    if format.has_side_through(from, to) { kept += distance(from, to) }
  }

  kept
}

// In a side's frame, x runs along it from its start, and y runs into its shape.
data Side { frame: Pose, length: F64 }

fn sides_of(ring: [Point]) -> List<Side> {
  List.filled_by(ring.size, i => {
    way = around(ring, i + 1) - ring[i]
    Side { frame: Pose { origin: ring[i], along: way / way.length() }, length: way.length() }
  })
}
