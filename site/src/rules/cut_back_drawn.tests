// Cut-backs on drawn patios, against plain measures and a model that's cut from the patio's edge.
import ./border { Border }
import ./clip
import ./cut_back { Cure }
import ./design { Design, SliverLimit }
import ./drawn { Choices, distance_to, distance_to_edge }
import ./geometry { Bounds, Point, Pose, Ring, area, around, centroid, distance, encloses, point }
import ./patios { uncured }
import ./piece { Piece, joint }
import ./plan { Plan }
import ./splice { splices }
import ./wall

fn cured(choices: Choices, sliver_limit: SliverLimit) -> Design {
  cut_back = if choices.cut_back == :slivers { Cure.slivers } else { Cure.small_pieces }
  Design { ..choices.design(), sliver_limit, cut_back }
}

fn pattern_region(design: Design) -> List<Ring> {
  inside = Border(design.outline.curve(), design.course, design.paver()).inside
  wall.trim(inside, design.wall.map(level => level + joint))
}

fn results_of(plan: Plan) -> List<Piece> {
  plan.cut_backs
    .flat_map(it => [some(it.joined), it.rest].filter_map(position => position))
    .map(position => plan.field.pieces[position])
}

fn is_bad(piece: Piece, design: Design) -> Bool {
  quarter = F64(design.format.length * design.format.width) / 4.0
  piece.is_sliver(design.sliver_limit)
    or design.cut_back == :small_pieces and piece.area() < quarter
}

// No two pavers that are side by side have corners further apart than this.
fn are_near(a: Piece, b: Piece) -> Bool {
  distance(a.pose.origin, b.pose.origin) < 2.0 * F64(a.format.length + a.format.width + joint)
}

// Each spot that's this deep in one of the pieces is within `reach` of one of the others.
fn expect_covered(pieces: [Piece], depth: F64, others: [Piece], reach: F64) {
  for piece in pieces {
    ring = piece.ring()
    near = others.filter(other => are_near(piece, other)).map(other => other.ring())
    for x in 0..=piece.format.length by 11 {
      for y in 0..=piece.format.width by 11 {
        spot = piece.pose.to_outer(point(F64(x), F64(y)))
        if encloses(ring, spot) and distance_to_edge(ring, spot) >= depth {
          expect near.any(other => distance_to(other, spot) <= reach)
        }
      }
    }
  }
}

test "cut-backs pave the same ground, with no sliver or notch, and change nothing else" (
  choices: Choices,
  sliver_limit: SliverLimit,
) {
  set_time_limit(4m)
  design = cured(choices, sliver_limit)
  (before, plan) = (uncured(design), Plan(design))
  results = results_of(plan)
  kept = Set.of(plan.field.pieces.map(piece => "{piece.ring()}"))
  taken = before.field.pieces.filter(piece => not kept.has("{piece.ring()}"))
  expect taken.size == 2 * plan.cut_backs.size
  expect before.field.pieces.size - taken.size + results.size == plan.field.pieces.size
  expect plan.border == before.border and plan.slivers() <= before.slivers()
  expect taken.count(piece => is_bad(piece, design)) >= plan.cut_backs.size
  expect results.all(piece => not piece.is_sliver(sliver_limit) and not piece.is_whole())

  // The only ground that's gained is a joint, and all that's lost is a joint or a gap for sand.
  expect_covered(results, 0.0, taken, 3.0)
  expect_covered(taken, 5.0, results, 2.5)

  // A piece bends inward only where the patio's edge does, give or take its marking out. A
  // hollow that runs along a joint may leave a gentle bend on that joint's far side, by which
  // time the hollow may have turned away again.
  region = pattern_region(design)
  for piece in results {
    ring = piece.ring()
    for i, corner in ring {
      bend = geometry.turn(corner - around(ring, i - 1), around(ring, i + 1) - corner)
      slack = if bend > -0.5 { 2.0 * F64(joint) } else { 1.5 }
      if bend < -0.001 {
        expect region.any(part => distance_to_edge(part, corner) < slack)
      }
    }
  }
}

test "no piece that's left can be cured" (choices: Choices, sliver_limit: SliverLimit) {
  set_time_limit(4m)
  design = cured(choices, sliver_limit)
  plan = Plan(design)
  results = results_of(plan)
  left = plan.field.pieces.filter(piece => not results.has(piece))
  for bad in left.filter(piece => is_bad(piece, design)) {
    standard = if bad.is_sliver(sliver_limit) {
      Design { ..design, cut_back: :slivers }
    } else {
      design
    }

    for neighbour in left.filter(piece => are_near(piece, bad)) {
      for way in splices(bad, neighbour) {
        expect way.pieces().any(piece => is_bad(piece, standard))
      }
    }
  }
}

// The new piece's area, from the patio that's in the bad piece's place, the half's and the joint.
// It's none if the piece isn't plainly possible, since marking out could then tip it either way.
fn modelled_area(bad: Piece, neighbour: Piece, frame: Pose, region: [Ring]) -> F64? {
  (length, width) = (F64(bad.format.length), F64(bad.format.width))
  corners = bad.format.face().map(corner => frame.to_inner(bad.pose.to_outer(corner)))
  place = Bounds.of(corners.map(corner => corner.map(x => (2.0 * x).round() / 2.0)))
  if place.bottom != -3.0 and place.top != width + 3.0 and place.right != -3.0 { return none }

  rings = region.map(ring => ring.map(corner => frame.to_inner(corner)))
  middle = (length / 2.0).floor()
  for split in [middle, if (place.right - middle).abs() <= 3.0 { place.right } else { middle }] {
    half = Bounds { left: 0, top: 0, right: split, bottom: width }
    room = Bounds.of(half.corners() + place.corners())

    // A corner that's inside the rectangle round both places is a step, unless it's off the patio.
    // Within a joint of the edge, it may be either.
    steps = (half.corners() + place.corners()).filter(corner => room.surrounds(corner))
    if steps.any(step => rings.any(ring => distance_to_edge(ring, step) < 4.0)) { return none }
    if steps.any(step => rings.any(ring => encloses(ring, step))) { continue }

    ([own], [taken]) = (patio_in(place, rings), patio_in(half, rings)) else return none
    is_neighbours = encloses(neighbour.ring(), frame.to_outer(centroid(taken)))
    if not is_neighbours or not faces(taken, own) { return none }

    // An edge that's almost along the split crosses it somewhere else once it's been marked out.
    marked = patio_in(half, [neighbour.ring().map(corner => frame.to_inner(corner))])
    size = Bounds.of(own + taken + marked.flat_map(part => part)).grown(0.75)
    (across, down) = (min(size.width(), room.width()), min(size.height(), room.height()))
    if max(across, down) > length or min(across, down) > width { return none }
    between = Bounds.of([
      point(max(half.left, place.left), max(half.top, place.top)),
      point(min(half.right, place.right), min(half.bottom, place.bottom)),
    ])

    return area(own) + area(taken) + patio_in(between, rings).sum(part => area(part))
  }

  none
}

fn patio_in(window: Bounds, rings: [Ring]) -> List<Ring> {
  parts = clip.parts_in(window, rings.flat_map(ring => clip.edges_of(ring)))
  is_filled = parts.is_empty() and rings.any(ring => encloses(ring, window.middle()))
  if is_filled { [window.corners()] } else { parts }
}

// Whether two shapes are just a joint apart for 5 mm or more.
fn faces(shape: [Point], other: [Point]) -> Bool {
  for i, from in shape {
    to = around(shape, i + 1)
    way = (to - from).normalize_or_zero()
    spots = List.filled_by(distance(from, to).to_int_clamped(), step => from + way * F64(step))
    if spots.count(spot => distance_to(other, spot - way.perpendicular() * 3.0) < 0.1) > 5 {
      return true
    }
  }

  false
}

test "each way that the model finds to join two pieces is found, with as much stone" (
  choices: Choices,
) {
  set_time_limit(4m)
  design = cured(choices, 30)
  (pieces, region) = (uncured(design).field.pieces, pattern_region(design))
  face = design.paver().face()
  for bad in pieces.filter(piece => is_bad(piece, design)) {
    for neighbour in pieces.filter(piece => are_near(piece, bad)) {
      for i, origin in face {
        side = around(face, i + 1) - origin
        if side.length() < F64(design.paver().length) { continue }
        frame = neighbour.pose.carry(Pose { origin, along: side / side.length() })
        expected = modelled_area(bad, neighbour, frame, region) else continue

        // A mark may be half a millimetre out each way.
        expect splices(bad, neighbour).any(way => {
          way.joined.area().is_near(expected, 0.7 * geometry.perimeter(way.joined.ring()))
        })
      }
    }
  }
}
