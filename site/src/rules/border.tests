import math { pi }
import ./design { Design }
import ./drawn { Choices, distance_to }
import ./geometry { distance, heading }
import ./patios { kidney }
import ./samples { block }
import ./shapes { Shape }

fn round_edge(radius: F64) -> Ring {
  List.filled_by(720, i => heading(F64(i) * pi / 360.0) * radius)
}

fn cut_count(border: Border) -> Int { border.pieces.count(piece => not piece.is_whole()) }

test "with no border, the pattern fills the whole patio" {
  expect Border(round_edge(1500), :bare, block) == Border { pieces: [], inside: round_edge(1500) }
}

// The inner ends are on a circle of 2 pi x 3800 = 23,876 mm, which is 231.8 pavers and joints.
test "soldiers stay whole on a gentle bend, but for the one that closes the course" {
  border = Border(round_edge(4000), :soldier, block)
  expect border.pieces.size == 232
  expect cut_count(border) == 1
  expect border.inside.all(corner => corner.length().is_near(3797.0, 0.5))
}

// The outer ends are on a circle of 2 pi x 1000 = 6283 mm, which is 60.97 pavers and joints.
test "soldiers are tapered on a tight bend" {
  border = Border(round_edge(1000), :soldier, block)
  expect border.pieces.size == 61 and cut_count(border) == 61

  // A taper is 100 mm wide outside, and 103 x 0.8 - 3 = 79 mm wide inside.
  expect border.pieces[..60].all(piece => piece.area().is_near(200.0 * 89.7, 150.0))
}

// The inner sides are on a circle of 2 pi x 3900 = 24,504 mm, which is 120.7 pavers and joints.
test "stretchers lie along the edge, and leave more room for the pattern" {
  border = Border(round_edge(4000), :stretcher, block)
  expect border.pieces.size == 121 and cut_count(border) == 1
  expect border.inside.all(corner => corner.length().is_near(3897.0, 0.5))
}

type Radius = Int where 400 <= it <= 6000

test "the course closes with no piece under a third of a paver" (radius: Radius, is_soldier: Bool) {
  border = Border(round_edge(F64(radius)), if is_soldier { :soldier } else { :stretcher }, block)
  expect border.pieces.all(piece => piece.area() > 20_000.0 / 3.0)
}

test "soldiers' joints are from 2 to 12 mm wide" (radius: Radius) {
  rings = Border(round_edge(F64(radius)), :soldier, block).pieces.map(piece => piece.ring())
  for i, ring in rings {
    next = around(rings, i + 1)
    gaps = ring.filter_map(corner => next.map(other => distance(corner, other)).min()).sorted()
    expect 1.95 <= gaps[0] and gaps[1] <= F64(widest_joint)
  }
}

// Here the closing bay is too narrow for a whole paver inside, and wider than one outside.
test "a closing paver sits in the middle of its bay" {
  pieces = Border(round_edge(3036), :soldier, block).pieces
  middles = pieces.map(piece => geometry.centroid(piece.ring()))
  closer = around(middles, -1)
  expect distance(closer, middles[0]).is_near(distance(closer, around(middles, -2)), 0.5)
}

// How far one piece's second nearest corner is from another, which is a joint's wider end.
fn gap_from(piece: Piece, neighbour: Piece) -> F64 {
  var gaps = piece.ring().map(corner => distance_to(neighbour.ring(), corner))
  gaps.sort_with((a, b) => a < b)
  gaps[1]
}

// One side of a joint can run on past the other, so it's measured from the shorter one.
fn widest_joint_of(design: Design) -> F64 {
  pieces = Border(design.outline.curve(), design.course, design.paver()).pieces
  var widest = 0.0
  for i, piece in pieces {
    next = around(pieces, i + 1)
    widest = max(widest, min(gap_from(piece, next), gap_from(next, piece)))
  }

  widest
}

test "on a drawn patio, no joint in the border is over 12 mm wide" (choices: Choices) {
  set_time_limit(4m)
  expect widest_joint_of(choices.design()) <= 12.0
}

test "narrow soldiers stay whole only as far as their joints allow, where a bend changes" {
  for shape in Shape.all {
    for length in [150, 200, 300] {
      format = Format { length, width: 50 }
      expect widest_joint_of(Design { outline: shape.outline(), format }) <= 12.0
    }
  }
}

// At a radius of 3 m a joint would fan out to 3 + 103 x 200 / 2800 = 10.4 mm, and at 2.3 m to 12.8.
test "soldiers aren't tapered until their joints would be too wide" {
  expect cut_count(Border(round_edge(3000), :soldier, block)) <= 2
  expect Border(round_edge(2300), :soldier, block).pieces.all(piece => not piece.is_whole())
}

// How far outside the curve any piece's side gets.
fn overhang_of(design: Design) -> F64 {
  curve = design.outline.curve()
  var furthest = 0.0
  for piece in Border(curve, design.course, design.paver()).pieces {
    ring = piece.ring()
    for i, corner in ring {
      for tenth in 0..10 {
        spot = corner.mix(around(ring, i + 1), F64(tenth) / 10.0)
        furthest = max(furthest, distance_to(curve, spot))
      }
    }
  }

  furthest
}

test "across the kidney's hollow, soldiers overhang by 1.3 mm and stretchers by 5.5" {
  expect overhang_of(kidney()).to_fixed(1) == "1.3"
  expect overhang_of(Design { ..kidney(), course: :stretcher }).to_fixed(1) == "5.5"
}

// A straight side of 300 mm would be 29.2 mm from a bend of 400 mm radius.
test "on a drawn patio, no border paver overhangs by 30 mm" (choices: Choices) {
  set_time_limit(4m)
  expect overhang_of(choices.design()) < 30.0
}
