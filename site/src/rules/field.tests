import math { pi }
import ./pattern { Bond, Shift }
import ./samples { block }

fn yard(width: F64, depth: F64) -> Ring {
  Bounds { left: 0, top: 0, right: width, bottom: depth }.corners()
}

fn lay(region: [Ring], angle: F64, bond: Bond, shift: Shift = Shift {}) -> List<Piece> {
  Field(region, angle).pieces(Pattern { bond, format: block, shift })
}

// Five pavers and four joints are 1012 mm, and four rows are 409 mm.
test "a yard of four brick rows has two half pavers in every other row" {
  pieces = lay([yard(1012, 409)], 0.0, :brick)
  expect pieces.count(piece => piece.is_whole()) == 18
  expect pieces.size == 22
  expect pieces.all(piece => piece.is_whole() or 98.0 <= piece.thickness() <= 99.0)
}

test "turning the yard and the pattern together changes nothing" {
  expect lay([yard(409, 1012)], pi / 2.0, :brick, Shift { across: 3 }).size == 22
}

test "a row that overhangs by 4 mm is left out, and one of 5 mm is laid" {
  expect lay([yard(1012, 416)], 0.0, :brick).size == 22
  expect lay([yard(1012, 417)], 0.0, :brick).size == 27
}

test "a shift slides the pattern, and leaves the yard where it is" {
  pieces = lay([yard(1012, 409)], 0.0, :brick, Shift { across: 23 })
  expect pieces.count(piece => piece.thickness() == 20.0) == 6
  expect Bounds.of(pieces.flat_map(piece => piece.ring())).bottom == 409.0
}

test "a region may be in two parts, or have none" {
  lower = yard(1012, 409).map(corner => corner + point(0, 824))
  expect lay([yard(1012, 409), lower], 0.0, :brick).size == 44
  expect lay([], 0.0, :herringbone).is_empty()
}

test "the pieces cover the yard but for the joints" (bond: Bond, shift: Shift, degrees: u8) {
  pieces = lay([yard(1500, 1200)], F64(degrees).to_radians(), bond, shift)
  covered = pieces.sum(piece => piece.area()) / (1500.0 * 1200.0)
  expect covered.is_near(20_000.0 / (203.0 * 103.0), 0.006)
}
