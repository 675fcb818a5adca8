import math { pi }
import random
import ./border { Course }
import ./design { Angle }
import ./drawn { Choices, Wall, distance_to, distance_to_edge }
import ./geometry { Point, Pose, around, point }
import ./patios { circle, half_circle, outline_through, peanut, uncured }
import ./pattern { Bond, Pattern, Shift }
import ./piece { Format }
import ./shapes { Shape }
import ./survey { Survey }

test "a round patio has a circle's area and edge" {
  plan = Plan(circle())
  expect plan.area().is_near(pi * 1500.0 * 1500.0, 5000.0)
  expect plan.edging_length().is_near(pi * 3000.0, 5.0)
}

test "a wall through the middle halves the area, and needs no edging" {
  plan = Plan(half_circle())
  expect plan.area().is_near(pi * 1500.0 * 750.0, 2500.0)
  expect plan.edging_length().is_near(pi * 1500.0, 5.0)
}

test "a wall can miss the patio, cut it in two, or leave none of it" {
  expect Plan(Design { ..peanut(), wall: -500 }).paver_count() == Plan(peanut()).paver_count()
  expect Plan(Design { ..peanut(), wall: 2450 }).patio.size == 2
  expect Plan(Design { ..peanut(), wall: 4000 }).piece_count() == 0
}

test "slivers are counted in the border as well as the field" {
  // The wall shaves the stretchers at the top of the circle.
  plan = Plan(Design { ..circle(), course: :stretcher, wall: 85 })
  in_border = plan.border.pieces.count(piece => piece.thickness() < 30.0)
  expect in_border > 0
  expect plan.slivers() == in_border + plan.field.pieces.count(piece => piece.thickness() < 30.0)
}

// None of these has a thin waist. Each row is a shape with no border, soldiers and stretchers.
test "each stock shape has these numbers of pavers, cut pieces and slivers" {
  counts = Shape.all.map(shape => Course.all.map(course => {
    plan = Plan(Design { outline: shape.outline(), course })
    (plan.paver_count(), plan.cut_count(), plan.slivers())
  }))

  expect counts == [
    [(572, 111, 13), (578, 222, 24), (575, 162, 19)],
    [(347, 79, 5), (351, 164, 14), (347, 124, 8)],
    [(508, 104, 18), (510, 183, 20), (506, 141, 22)],
    [(561, 118, 9), (567, 246, 14), (561, 187, 19)],
  ]
}

// Only figures in this range can be entered either way round.
type Either = Int where 150 <= it <= 200

test "swapping Long and Wide changes neither the plan nor the search for a shift" (
  choices: Choices,
  first: Either,
  second: Either,
) {
  set_time_limit(4m)
  design = Design { ..choices.design(), format: Format { length: first, width: second } }
  swapped = Design { ..design, format: Format { length: second, width: first } }
  expect Plan(swapped) == Plan(design)
  var surveys = [Survey(design), Survey(swapped)]
  for edit survey in surveys {
    for _ in 0..2 { survey.try_next() }
  }

  expect surveys[0].trials == surveys[1].trials
}

fn laid_rings(plan: Plan) -> List<(Bounds, Ring)> {
  (plan.field.pieces + plan.border.pieces).map(
    piece => (Bounds.of(piece.ring()).grown(20.0), piece.ring())
  )
}

// How far the furthest of a piece's corners is from a patio.
fn reach_from(patio: [Ring], piece: Piece) -> F64 {
  gaps = piece.ring().filter_map(corner => patio.map(part => distance_to(part, corner)).min())
  gaps.max() else F64.infinity()
}

// Whether both ends of the paver's outer side are by the curve, and between them the curve dips
// into the paver at a hollow that's behind the wall. A taper's uncut ends can be 16 mm off it.
fn spans_a_hidden_hollow(piece: Piece, design: Design) -> Bool {
  level = design.wall else return false
  curve = design.outline.curve()
  face = piece.format.face().map(corner => piece.pose.to_outer(corner))
  ends = [face[0], face[if design.course == :soldier { 3 } else { 1 }]]
  if ends.any(end => distance_to_edge(curve, end) > 20.0) { return false }
  for i, here in curve {
    is_hollow = geometry.turn(here - around(curve, i - 1), around(curve, i + 1) - here) < 0.0
    if is_hollow and here.y < F64(level) and geometry.encloses(face, here) { return true }
  }

  false
}

// A border piece stays within 30 mm of the patio that the wall leaves. Only one whose straight side
// cuts across a hollow behind the wall may be measured from the whole curve.
fn stays_by_the_patio(piece: Piece, design: Design, patio: [Ring]) -> Bool {
  reach_from(patio, piece) < 30.0
    or spans_a_hidden_hollow(piece, design) and reach_from([design.outline.curve()], piece) < 30.0
}

// Whether two parts of one slot met at this spot before either was cut back.
fn is_where_tips_met(design: Design, spot: Point) -> Bool {
  near = uncured(design).field.pieces.filter(piece => distance_to(piece.ring(), spot) < 1.001)
  near is [first, second] and first.pose == second.pose
}

fn expect_a_tidy_fit(design: Design) {
  plan = Plan(design)
  pieces = plan.field.pieces + plan.border.pieces
  laid = laid_rings(plan)
  for i, (bounds, ring) in laid {
    for j, (other_bounds, other) in laid {
      if i == j or not bounds.overlaps(other_bounds) { continue }
      if pieces[i].pose == pieces[j].pose {
        // The curve has split one slot in two, and the parts' tips may meet.
        expect distance_to(other, geometry.centroid(ring)) > 1.0
      } else {
        expect ring.all(
          corner => distance_to(other, corner) > 1.0 or is_where_tips_met(design, corner)
        )
      }
    }

    if i < plan.field.pieces.size {
      expect ring.all(corner => plan.patio.any(part => distance_to(part, corner) < 1.0))
    } else {
      expect stays_by_the_patio(pieces[i], design, plan.patio)
    }

    // No claim stops a pose from stretching a piece, so that it would cover more than its paver
    // can.
    expect geometry.area(ring).is_near(pieces[i].area(), 0.01)

    // There's a 3 mm joint along a wall, less what's lost in marking out to the millimetre.
    if design.wall is some(level) { expect ring.all(corner => corner.y > F64(level) + 2.25) }
  }
}

test "no two pieces overlap, and none strays from the patio" (choices: Choices) {
  set_time_limit(4m)
  expect_a_tidy_fit(choices.design())
}

test "a cut-back between two rows of bricks doesn't push a piece past the edge" {
  format = Format { length: 296, width: 92 }
  pattern = Pattern { bond: :brick, format, shift: Shift { along: 15 } }
  choices = Choices {
    shape: :pebble,
    seed: 5,
    pattern,
    angle: 0,
    course: :bare,
    wall: none,
    kerf: 1,
  }

  expect_a_tidy_fit(Design { ..choices.design(), cut_back: :small_pieces })
}

test "the sharp tip of a brick that's cured keeps clear of the wall, and stays on the patio" {
  (seed, along, across, angle, course, wall, added_points) = each(
    (1389, 106, 32, 45, Course.stretcher, 2430, 4),
    (1650, 356, 550, 90, Course.bare, 2753, 7),
    (3984, 508, 210, 135, Course.stretcher, 437, 3),
  )

  format = Format { length: 200, width: 100 }
  pattern = Pattern { bond: :brick, format, shift: Shift { along, across } }
  choices = Choices {
    shape: :kidney,
    seed: u32(seed),
    pattern,
    angle,
    course,
    wall,
    kerf: 3,
    added_points,
  }

  expect_a_tidy_fit(Design { ..choices.design(), cut_back: :small_pieces })
}

test "a cut-back at a hollow leaves the border and the next piece their joints" {
  (seed, shape, course, angle, wall, added_points, bond, size, slide) = each<(
    u32,
    Shape,
    Course,
    Angle,
    Wall?,
    drawn.PointCount,
    Bond,
    (Int, Int),
    (Int, Int),
  )>(
    (5649, :kidney, :stretcher, 90, 223, 6, :herringbone, (200, 100), (375, 577)),
    (21_283, :kidney, :stretcher, 0, none, 7, :brick, (285, 143), (101, 456)),
    (29_487, :peanut, :soldier, 45, 43, 7, :herringbone, (200, 100), (384, 318)),
  )

  format = Format { length: size.0, width: size.1 }
  pattern = Pattern { bond, format, shift: Shift { along: slide.0, across: slide.1 } }
  choices = Choices { shape, seed, pattern, angle, course, wall, kerf: 3, added_points }
  expect_a_tidy_fit(Design { ..choices.design(), cut_back: :small_pieces })
}

test "a hollow that only just cuts through a paver leaves two pieces" {
  format = Format { length: 211, width: 51 }
  pattern = Pattern { bond: :herringbone, format, shift: Shift { across: 9 } }
  choices = Choices {
    shape: :peanut,
    seed: 0,
    pattern,
    angle: 10,
    course: :stretcher,
    wall: 0,
    kerf: 1,
  }

  pieces = Plan(choices.design()).field.pieces
  expect pieces[76].pose == pieces[77].pose
  expect_a_tidy_fit(choices.design())
}

// The wall cuts this patio in two, and just hides the top of the hollow between them.
fn with_a_hidden_hollow() -> Design {
  handles = [
    (-209, 1741), (41, 1438), (826, 838), (1874, 776), (3324, -334), (4894, -298), (5025, 884),
    (4608, 1562), (4219, 1968), (3622, 2417), (2404, 3213), (1945, 2637), (806, 2644), (50, 3247),
    (-1614, 1858),
  ]
  format = Format { length: 209, width: 66 }
  outline = outline_through(handles) catch _ { panic("it can't be paved") }
  Design { outline, format, course: :stretcher, wall: 2438 }
}

test "a border paver may span a hollow that's just behind the wall" {
  design = with_a_hidden_hollow()
  expect_a_tidy_fit(design)
  plan = Plan(design)
  expect plan.border.pieces.map(piece => reach_from(plan.patio, piece).round()).max() == 42.0
}

// A strip of a stretcher that lies along the wall, from this spot to the right.
fn strip_at(design: Design, spot: Point, length: F64) -> Piece {
  shape = Bounds { left: 0, top: 0, right: length, bottom: 5 }.corners()
  Piece.cut(design.paver(), Pose { origin: spot, along: point(1, 0) }, shape) else panic("too thin")
}

// The wall leaves the circle's last 10 mm, which end 173 mm to each side of its middle.
test "a border piece that's 36 mm from the patio, and spans no hollow, is a stray" {
  design = Design { ..circle(), course: :stretcher, wall: 2990 }
  patio = Plan(design).patio
  stray = strip_at(design, point(1609, 2993), 100.0)
  expect reach_from(patio, stray).round() == 36.0
  expect reach_from([design.outline.curve()], stray) < 30.0
  expect not stays_by_the_patio(stray, design, patio)
  expect stays_by_the_patio(strip_at(design, point(1609, 2993), 90.0), design, patio)

  // Nor is it excused if the rest of its paver would lie over the hidden curve, which bulges there.
  pose = Pose { origin: point(1709, 2998), along: point(-1, 0) }
  turned = Piece.cut(stray.format, pose, stray.shape()) else panic("too thin")
  expect reach_from(patio, turned).round() == 36.0 and not stays_by_the_patio(turned, design, patio)
}

// None of these strips is from a paver that lies across a hollow, though some are beside one.
test "all along the wall, a stray is whatever's 30 mm from the patio that the wall leaves" {
  design = each(
    with_a_hidden_hollow(),
    Design { ..peanut(), course: :stretcher, wall: 2355 },
    Design { ..peanut(), course: :stretcher, wall: 2680 },
    Design { ..circle(), course: :stretcher, wall: 2990 },
  )

  level = design.wall else panic("there's no wall")
  patio = Plan(design).patio
  for x in 0..5500 by 10 {
    strip = strip_at(design, point(F64(x), F64(level + joint)), 40.0)
    expect stays_by_the_patio(strip, design, patio) == (reach_from(patio, strip) < 30.0)
  }
}

test "no hole is left in the paving" (choices: Choices) {
  set_time_limit(4m)
  plan = Plan(choices.design())
  laid = laid_rings(plan)
  bounds = plan.bounds()
  var dice = random.new(choices.seed)
  for _ in 0..2000 {
    spot = point(
      bounds.left + dice.float() * bounds.width(),
      bounds.top + dice.float() * bounds.height(),
    )
    if plan.patio.any(
      part => geometry.encloses(part, spot) and distance_to_edge(part, spot) > 30.0
    ) {
      expect laid.any(((near, ring)) => near.surrounds(spot) and distance_to(ring, spot) < 12.0)
    }
  }
}

// This measures between the two pieces' whole outlines, and knows nothing of strips' levels.
test "on a shared paver, the pieces are a saw cut apart all along their edges" (choices: Choices) {
  set_time_limit(4m)
  plan = Plan(choices.design())
  for batch in [plan.field, plan.border] {
    for paver in batch.pavers {
      :shared(pair) = paver else continue
      first = batch.pieces[pair.first].marks.map(mark => mark.point())
      other = batch.pieces[pair.second]
      second = other.marks.map(mark => pair.strip.place(other, mark).point())
      least = F64(choices.kerf) - 0.000001
      expect first.all(corner => distance_to(second, corner) >= least)
      expect second.all(corner => distance_to(first, corner) >= least)
      expect geometry.area(second).is_near(other.area(), 0.001)
    }
  }
}

test "the smallest patio takes any border of any paver" (pattern: Pattern, course: Course) {
  handles = [(-405, 0), (0, -405), (405, 0), (0, 405)]
  Pattern { bond, format, shift } = pattern
  expect_a_tidy_fit(Design { outline: outline_through(handles), bond, format, shift, course })
}

test "a wall may just graze the top or the bottom of the patio" (course: Course, angle: Angle) {
  set_time_limit(4m)
  walls: List<Wall> = [-3, 0, 2996, 2997, 2999, 3000]
  for wall in walls {
    expect_a_tidy_fit(Design { ..circle(), course, angle, wall })
  }
}
