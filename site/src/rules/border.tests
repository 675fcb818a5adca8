import math { pi }
import ./geometry { distance, heading }
import ./samples { block }

fn circle(radius: F64) -> Ring {
  List.filled_by(720, i => heading(F64(i) * pi / 360.0) * radius)
}

fn cut_count(border: Border) -> Int { border.pieces.count(piece => not piece.is_whole()) }

test "with no border, the pattern fills the whole patio" {
  expect Border(circle(1500), :bare, block) == Border { pieces: [], inside: circle(1500) }
}

// The inner ends are on a circle of 2 pi x 3800 = 23,876 mm, which is 231.8 pavers and joints.
test "soldiers stay whole on a gentle bend, but for the one that closes the course" {
  border = Border(circle(4000), :soldier, block)
  expect border.pieces.size == 232
  expect cut_count(border) == 1
  expect border.inside.all(corner => corner.length().is_near(3797.0, 0.5))
}

// The outer ends are on a circle of 2 pi x 1000 = 6283 mm, which is 60.97 pavers and joints.
test "soldiers are tapered on a tight bend" {
  border = Border(circle(1000), :soldier, block)
  expect border.pieces.size == 61 and cut_count(border) == 61

  // A taper is 100 mm wide outside, and 103 x 0.8 - 3 = 79 mm wide inside.
  expect border.pieces[..60].all(piece => piece.area().is_near(200.0 * 89.7, 150.0))
}

// The inner sides are on a circle of 2 pi x 3900 = 24,504 mm, which is 120.7 pavers and joints.
test "stretchers lie along the edge, and leave more room for the pattern" {
  border = Border(circle(4000), :stretcher, block)
  expect border.pieces.size == 121 and cut_count(border) == 1
  expect border.inside.all(corner => corner.length().is_near(3897.0, 0.5))
}

type Radius = Int where 400 <= it <= 6000

test "the course closes with no piece under a third of a paver" (radius: Radius, is_soldier: Bool) {
  border = Border(circle(F64(radius)), if is_soldier { :soldier } else { :stretcher }, block)
  expect border.pieces.all(piece => piece.area() > 20_000.0 / 3.0)
}

test "soldiers' joints are from 2 to 12 mm wide" (radius: Radius) {
  rings = Border(circle(F64(radius)), :soldier, block).pieces.map(piece => piece.ring())
  for i, ring in rings {
    next = around(rings, i + 1)
    gaps = ring.filter_map(corner => next.map(other => distance(corner, other)).min()).sorted()
    expect 1.95 <= gaps[0] and gaps[1] <= F64(widest_joint)
  }
}

// Here the closing bay is too narrow for a whole paver inside, and wider than one outside.
test "a closing paver sits in the middle of its bay" {
  pieces = Border(circle(3036), :soldier, block).pieces
  middles = pieces.map(piece => geometry.centroid(piece.ring()))
  closer = around(middles, -1)
  expect distance(closer, middles[0]).is_near(distance(closer, around(middles, -2)), 0.5)
}
