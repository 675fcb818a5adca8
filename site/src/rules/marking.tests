import ./batch { Batch }
import ./cutting { Cut, SawnPaver }
import ./picture { Picture }
import ./piece { shape_of }
import ./samples { block, left_end, points }

fn lengths(corners: [(Int, Int)]) -> List<Int> {
  measures(points(corners), block).map(measure => measure.length)
}

test "a slanting end is measured along the two sides that it shortens" {
  shape = left_end(150, 40).shape()
  expect measures(shape, block) == [
    Measure { length: 150, middle: point(75, 0), outward: point(0, -1) },
    Measure { length: 40, middle: point(20, 100), outward: point(0, 1) },
  ]
}

test "a side is measured in one length, wherever the shape's corners start" {
  expect lengths([(30, 0), (70, 0), (0, 45), (0, 0)]) == [70, 45]
}

test "a side with a hollow in it is measured on both sides of the hollow" {
  expect lengths([(0, 0), (50, 0), (90, 8), (130, 0), (200, 0), (200, 100), (0, 100)]) == [50, 70]
}

fn dots_on(corners: [(Int, Int)]) -> List<Point> { dots(points(corners), block) }

test "a straight cut, an even taper and a slight curve need no dots" {
  expect dots_on([(0, 0), (150, 0), (40, 100), (0, 100)]).is_empty()
  expect dots_on([(0, 0), (200, 7), (200, 94), (0, 100)]).is_empty()
  expect dots_on([(0, 0), (100, 0), (105, 50), (100, 100), (0, 100)]).is_empty()
}

test "a deep curve, an uneven taper and a piece that keeps no side have dots" {
  expect dots_on([(0, 0), (100, 0), (106, 50), (100, 100), (0, 100)]) == [point(106, 50)]
  expect dots_on([(0, 0), (200, 5), (200, 91), (0, 100)]) == [point(200, 5), point(200, 91)]
  expect dots_on([(10, 10), (90, 10), (10, 60)]) == [point(10, 10), point(90, 10), point(10, 60)]
}

test "a hollow has a dot once it's 2 mm deep, and more if one isn't enough" {
  expect dots_on([(0, 0), (100, 0), (99, 50), (100, 100), (0, 100)]).is_empty()
  expect dots_on([(0, 0), (100, 0), (98, 50), (100, 100), (0, 100)]) == [point(98, 50)]
  expect dots_on([(0, 0), (100, 0), (95, 10), (94, 50), (95, 90), (100, 100), (0, 100)])
    == [point(95, 10), point(94, 50), point(95, 90)]
}

// In the middle of its side, the length would start at 20.5, and leave 2.3 mm on the second piece.
test "a length has dots where centring it would leave another piece too full" {
  shape = [point(0, 0), point(200, 21), point(200, 80), point(0, 100)]
  other = [point(0, 0), point(190, 22), point(200, 22), point(200, 80), point(0, 100)]
  expect dots(shape, block).is_empty()
  expect shared_dots(shape, block, [shape, other]) == [point(200, 21)]
}

// A side of this length has a direction that's a hair short of a unit.
test "a taper that's a whole millimetre off centre has dots" {
  shape = [point(0, 0), point(249, 0), point(239, 50), point(8, 50)]
  expect dots(shape, Format { length: 249, width: 50 }) == [point(239, 50), point(8, 50)]
}

test "a second piece is turned to the far end, and the saw goes half way between" {
  pieces = [left_end(120, 120), left_end(60, 60)]
  :shared(pair) = Batch(pieces, 3).pavers[0] else panic("they should share")
  cuts = List.filled_by(2, i => Cut {
    name: "",
    number: 0,
    position: i,
    piece: pieces[i],
    is_sliver: false,
  })

  paver = SawnPaver { first: cuts[0], second: (cuts[1], pair.strip), is_border: false }
  expect shape_of(Picture.of(paver, 3).shapes[1])
    == [point(200, 100), point(140, 100), point(140, 0), point(200, 0)]
  expect saw_line(pair.strip) == (point(130, -400), point(130, 400))
}
