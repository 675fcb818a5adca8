import math { pi }
import ./geometry { heading }
import ./samples { block, left_end, shaped, unmoved }

test "thickness is measured in the piece's thinnest direction" {
  expect Piece.whole(block, unmoved).thickness() == 100.0
  expect left_end(40, 40).thickness() == 40.0

  // The 3-4-5 triangle is thinnest across its long side.
  expect shaped([(0, 0), (40, 0), (0, 30)])?.thickness() == 24.0
}

test "a piece that's exactly at the limit isn't thinner than it" {
  expect left_end(29, 29).is_thinner_than(30)
  expect not left_end(30, 30).is_thinner_than(30)
}

test "a gap under 5 mm gets no piece" {
  expect shaped([(0, 0), (200, 0), (200, 4), (0, 4)]) is none
  expect shaped([(0, 0), (200, 0), (200, 5), (0, 5)]) is not none
  expect shaped([]) is none
  expect shaped([(7, 7), (7, 7), (7, 7)]) is none
}

test "a nick of less than half a millimetre leaves a paver whole" {
  shape = [point(0.4, 0), point(200, 0), point(200, 100), point(0, 100), point(0, 0.4)]
  expect Piece.cut(block, unmoved, shape) == Piece.whole(block, unmoved)
  expect not left_end(199, 200).is_whole()
}

// Turns the piece between the jaws of a calliper, a tenth of a degree at a time.
fn narrowest_reading(piece: Piece) -> F64 {
  var narrowest = F64.infinity()
  for step in 0..1800 {
    way = heading(pi * F64(step) / 1800.0)
    turned = piece.marks.map(mark => mark.point().rotate(way))
    narrowest = min(narrowest, geometry.Bounds.of(turned).width())
  }

  narrowest
}

type Along = Int where 0 <= it <= 200

// The cut may bend either way in the middle, as it does on a curve. The calliper can miss the
// narrowest angle by a twentieth of a degree, which is 0.2 mm over a block's diagonal.
test "thickness is what a calliper would read" (
  start: Along,
  top: Along,
  middle: Along,
  bottom: Along,
  depth: Width,
) {
  far = min(depth, 100)
  piece =
    shaped([(min(start, top), 0), (top, 0), (middle, far / 2), (bottom, far), (0, far)]) else return
  expect -0.000001 <= narrowest_reading(piece) - piece.thickness() <= 0.2
}
