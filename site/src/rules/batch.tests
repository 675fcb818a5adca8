import ./piece { Format }
import ./samples { block, left_end, shaped, unmoved }
import ./saw { Direction }

fn pavers_for(take pieces: List<Piece>, kerf: Kerf) -> Int { Batch(pieces, kerf).pavers.size }

test "two ends share a paver only if the blade fits between them" {
  expect pavers_for([left_end(120, 120), left_end(77, 77)], 3) == 1
  expect pavers_for([left_end(120, 120), left_end(78, 78)], 3) == 2
  expect pavers_for([left_end(120, 120), left_end(77, 77)], 4) == 2
  expect pavers_for([left_end(100, 100), left_end(100, 100)], 1) == 2
}

test "a slanting cut needs the blade's width measured square to the cut" {
  // At 45 degrees, a gap of 4 mm along the paver is only 2.8 mm across the cut.
  expect pavers_for([left_end(150, 50), left_end(146, 46)], 3) == 2
  expect pavers_for([left_end(150, 50), left_end(145, 45)], 3) == 1
}

test "a piece is never flipped face down to make it fit" {
  expect pavers_for([left_end(150, 50), left_end(40, 140)], 3) == 2
}

test "pieces from opposite ends share without being turned" {
  right = shaped([(160, 0), (200, 0), (200, 100), (160, 100)]) else panic("too thin")
  batch = Batch([left_end(120, 120), right], 3)
  expect batch.pavers.size == 1
  expect batch.pavers[0] is :shared(pair) and not pair.strip.turns_second
}

test "the smallest piece goes to the offcut that nothing else fits" {
  pieces = [20, 90, 170, 100].map(length => left_end(length, length))
  expect pavers_for(pieces, 3) == 2
}

test "a whole paver gives nothing else, and no pieces need no pavers" {
  expect pavers_for([Piece.whole(block, unmoved), left_end(5, 5)], 1) == 2
  expect pavers_for([], 3) == 0
}

type Reach = Int where 10 <= it <= 200

test "square ends share just when they and the blade fit" (a: Reach, b: Reach, kerf: Kerf) {
  expected = if a + b + kerf <= 200 { 1 } else { 2 }
  expect pavers_for([left_end(a, a), left_end(b, b)], kerf) == expected
}

test "the check turns down none of the search's pairs" (ends: List<(Reach, Reach)>, kerf: Kerf) {
  pieces = ends.map(((top, bottom)) => left_end(top, bottom))
  expect pavers_for(pieces, kerf) == pieces.size - propose_pairs(pieces, kerf).size
}

// The search only proposes good pairs, so nothing else shows that the check would stop a bad one.
fn may_share(second: Piece, near: Int, far: Int, turns_second: Bool = true) -> Bool {
  strip = Strip { across: Direction { x: 1, y: 0 }, near, far, turns_second }
  Paver.shared(Pair { first: 0, second: 1, strip }).is_possible([left_end(120, 120), second], 3)
}

test "the check turns down a strip that's too narrow, or that runs through either piece" {
  expect may_share(left_end(77, 77), 120, 123)
  expect not may_share(left_end(77, 77), 121, 123)
  expect not may_share(left_end(77, 77), 119, 123)
  expect not may_share(left_end(77, 78), 120, 123)
  expect not may_share(left_end(77, 77), 120, 123, turns_second: false)
}

test "the check turns down pieces that are marked on different sizes of paver" {
  shape = left_end(77, 77).shape()
  longer = Piece.cut(Format { length: 300, width: 100 }, unmoved, shape) else panic("too thin")
  expect not may_share(longer, 120, 123)
}
