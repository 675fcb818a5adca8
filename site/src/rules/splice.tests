import ./geometry { heading }
import ./marking
import ./samples { block, box, laid_at, left_end, unmoved }

const whole = Piece.whole(block, unmoved)

// The left, top, right and bottom of each piece, for each way that there is.
fn boxes(bad: Piece, neighbour: Piece = whole) -> List<List<List<F64>>> {
  splices(bad, neighbour).map(way => way.pieces().map(piece => {
    Bounds { left, top, right, bottom } = Bounds.of(piece.ring())
    [left, top, right, bottom]
  }))
}

fn only_way(bad: Piece, neighbour: Piece = whole) -> Splice {
  [way] = splices(bad, neighbour) else panic("there isn't just one way")
  way
}

fn cut_lengths(piece: Piece) -> List<Int> {
  marking.measures(piece.shape(), piece.format).map(it => it.length)
}

test "a strip at a paver's end takes 100 mm of it, and leaves a joint and 97 mm" {
  strip = laid_at(-203, 0, box(180, 0, 200, 100))
  expect boxes(strip) == [[[-23, 0, 100, 100], [103, 0, 200, 100]]]
  expect boxes(laid_at(203, 0, box(0, 0, 20, 100))) == [[[100, 0, 223, 100], [0, 0, 97, 100]]]

  // Each is a paver with one end sawn off.
  expect only_way(strip).pieces().map(piece => (piece.marks.size, cut_lengths(piece)))
    == [(4, [123, 123]), (4, [97, 97])]
  expect only_way(strip).seam == Pose { origin: point(101.5, 50), along: point(1, 0) }
}

test "half of an odd length is rounded down, from either end" {
  format = Format { length: 215, width: 65 }
  neighbour = Piece.whole(format, unmoved)
  expect boxes(laid_at(218, 0, box(0, 0, 20, 65), format), neighbour)
    == [[[108, 0, 238, 65], [0, 0, 105, 65]]]
  expect boxes(laid_at(-218, 0, box(195, 0, 215, 65), format), neighbour)
    == [[[-23, 0, 107, 65], [110, 0, 215, 65]]]
}

test "a square paver is split either way" {
  format = Format { length: 200, width: 200 }
  corner = laid_at(-203, 0, [(200, 0), (200, 60), (180, 0)], format)
  neighbour = laid_at(0, 0, [(0, 0), (150, 0), (0, 61)], format)
  expect boxes(corner, neighbour) == [[[-23, 0, 100, 61], [103, 0, 150, 19]], [[-23, 0, 150, 61]]]
}

// The wedge's paver ends at `side`, and the patio's edge comes down to the neighbour's corner.
fn wedge_ending_at(side: Int) -> Piece {
  laid_at(F64(side - 200), -103, [(200, 70), (200, 100), (210 - side, 100)])
}

test "the split moves by up to 3 mm to line up with the bad piece's side" {
  format = Format { length: 200, width: 110 }
  side = each(96..=104)
  wedge = laid_at(F64(side - 200), -113, [(200, 80), (200, 110), (205 - side, 110)], format)
  at = F64(side)
  expect boxes(wedge, Piece.whole(format, unmoved))
    == if 97 <= side <= 103 { [[[0, -33, at, 110], [at + 3.0, 0, 200, 110]]] } else { [] }
}

test "the split stays put if the bad piece stops short of its side" {
  neighbour = laid_at(0, 0, [(0, 0), (40, 0), (200, 80), (200, 100), (0, 100)])
  expect boxes(laid_at(-103, -103, [(103, 83), (137, 100), (103, 100)]), neighbour)
    == [[[0, -20, 100, 100], [103, 32, 200, 100]]]
}

test "a brick that's half a millimetre off leaves a full joint" {
  wedge = laid_at(-101.5, -103, [(200, 70), (200, 100), (110, 100)])
  expect boxes(wedge) == [[[0, -32, 98, 100], [101, 0, 200, 100]]]
}

test "the sharp tip of a brick that's half a millimetre off stays inside its old outline" {
  neighbour = laid_at(0, 0, [(0, 0), (19, 0), (33, 37), (33, 100), (0, 100)])
  wedge = laid_at(-101.5, -103, [(102, 55), (119, 100), (102, 100)])
  expect boxes(wedge, neighbour) == [[[0, -45, 33, 100]]]
  expect only_way(wedge, neighbour).joined.ring().has(point(1, -45))
}

test "a new piece that's too deep for its row lies across it, on the paver's own sides" {
  way = only_way(wedge_ending_at(100))
  expect way.joined.pose.along.x == 0.0 and cut_lengths(way.joined).sorted() == [100, 133]
}

test "a piece that overhangs the half would make a notch, even if it fitted on a paver" {
  neighbour = laid_at(0, 0, box(0, 0, 200, 40))
  expect boxes(laid_at(0, -103, box(0, 80, 200, 100)), neighbour).is_empty()
  expect boxes(laid_at(-103, -103, box(102, 80, 200, 100)), neighbour).is_empty()
  expect boxes(laid_at(-103, -103, box(103, 80, 200, 100)), neighbour)
    == [[[0, -23, 97, 40], [100, 0, 200, 40]]]
}

test "the new piece may just fill a paver's length, and no more" {
  expect boxes(laid_at(-203, 0, [(103, 0), (200, 0), (200, 100), (190, 100)])).size == 1
  expect boxes(laid_at(-203, 0, [(102, 0), (200, 0), (200, 100), (190, 100)])).is_empty()
}

test "if nothing stays, or only a gap for sand, the new piece replaces both" {
  strip = laid_at(-203, 0, box(180, 0, 200, 100))
  expect boxes(strip, left_end(60, 60)) == [[[-23, 0, 60, 100]]]
  expect boxes(strip, left_end(107, 107)) == [[[-23, 0, 100, 100]]]
  expect boxes(strip, left_end(108, 108)) == [[[-23, 0, 100, 100], [103, 0, 108, 100]]]
  expect only_way(strip, left_end(60, 60)).seam.origin == point(-1.5, 50)
}

test "pieces that don't face each other across a joint can't be joined" {
  expect boxes(laid_at(-203, 0, box(170, 0, 199, 100))).is_empty()
  expect boxes(laid_at(-203, -103, box(180, 60, 200, 100))).is_empty()
  expect boxes(whole).is_empty()
}

test "a neighbour whose half or rest would be in two parts is left alone" {
  hollowed = laid_at(0, 0, [(0, 0), (200, 0), (90, 50), (200, 100), (0, 100)])
  expect boxes(laid_at(-203, 0, box(180, 0, 200, 100)), hollowed).is_empty()
  expect boxes(laid_at(203, 0, box(0, 0, 20, 100)), hollowed).is_empty()
}

test "a crumb that the split leaves on the half's side is left to the sand" {
  neighbour = laid_at(0, 0, [(99, 0), (200, 0), (200, 100), (40, 100), (100, 1)])
  expect boxes(laid_at(-100, 103, [(138, 0), (200, 0), (200, 40), (118, 40)]), neighbour)
    == [[[18, 1, 100, 143], [103, 0, 200, 100]]]
}

test "where a hollow runs into the joint, the new piece follows it and doesn't cut across" {
  wedge = laid_at(-203, 0, [(191, 0), (200, 0), (200, 36)])
  expect only_way(wedge).joined.ring().has(point(0, 48))
  expect only_way(wedge).joined.area() == 100.0 * 100.0 + 48.0 * 12.0 / 2.0
}

test "a short way across the joint is one straight line, however its ends were rounded" {
  wedge = laid_at(-203, 0, [(173, 0), (200, 0), (200, 31)])
  neighbour = laid_at(0, 0, [(0, 0), (100, 0), (100, 98), (41, 98), (0, 37)])
  expect only_way(wedge, neighbour).joined.ring().filter(corner => -3.0 <= corner.x <= 0.0).size
    == 2
}

test "the pieces are the same at any angle" (degrees: u8) {
  turn = Pose { origin: point(1234, -567), along: heading(F64(degrees).to_radians()) }
  wedge = wedge_ending_at(97)
  [bad, neighbour] = [wedge, whole].map(piece => {
    Piece.cut(block, turn.carry(piece.pose), piece.shape()) else panic("thin")
  }) else panic("there are two")

  expect only_way(bad, neighbour).pieces().map(piece => piece.marks)
    == only_way(wedge).pieces().map(piece => piece.marks)
}
