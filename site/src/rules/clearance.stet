// What it means to leave room for the saw, and why that's enough. None of this is built, and it
// calls none of the code that it judges, so that one slip can't change both.
import ./piece { Mark, Piece }
import ./saw { Kerf, Strip }

// Where a corner of the second piece lies on the paver that it shares.
pub spec fn on_shared_paver(strip: Strip, second: Piece, mark: Mark) -> (Int, Int) {
  if strip.turns_second {
    (second.format.length - mark.x, second.format.width - mark.y)
  } else {
    (mark.x, mark.y)
  }
}

spec fn level(strip: Strip, place: (Int, Int)) -> Int {
  strip.across.x * place.0 + strip.across.y * place.1
}

spec fn length_squared(x: Int, y: Int) -> Int { x * x + y * y }

// The pieces are marked on one size of paver, on opposite sides of a strip as wide as the blade.
pub spec fn leaves_room(strip: Strip, first: Piece, second: Piece, kerf: Kerf) -> Bool {
  gap = strip.far - strip.near
  first.format == second.format
    and gap > 0
    and gap * gap >= kerf * kerf * length_squared(strip.across.x, strip.across.y)
    and every mark in first.marks { level(strip, (mark.x, mark.y)) <= strip.near }
    and every mark in second.marks {
      level(strip, on_shared_paver(strip, second, mark)) >= strip.far
    }
}

// The same, for two shapes that are drawn where they lie on one paver.
pub spec fn lies_between(strip: Strip, first: [Mark], second: [Mark], kerf: Kerf) -> Bool {
  gap = strip.far - strip.near
  gap > 0
    and gap * gap >= kerf * kerf * length_squared(strip.across.x, strip.across.y)
    and every mark in first { level(strip, (mark.x, mark.y)) <= strip.near }
    and every mark in second { level(strip, (mark.x, mark.y)) >= strip.far }
}

// The harm to rule out is a blade that bites into a piece, and this says so by plain distance.
//
// Take any corners of the first piece, with repeats, and as many of the second. Their two averages
// are a blade's width apart or more. Such averages come as close as you like to any point of a
// piece, so this covers its edges and its middle as well as its corners.
pub spec fn stay_apart(strip: Strip, first: Piece, second: Piece, kerf: Kerf) -> Bool {
  every corners: List<(Mark, Mark)> {
    if every (a, b) in corners { first.marks.has(a) and second.marks.has(b) } {
      length_squared(total_x(strip, second, corners), total_y(strip, second, corners))
        >= (kerf * corners.size) * (kerf * corners.size)
    }
  }
}

// The steps from each of the first piece's corners to its opposite number, added up.
spec fn total_x(strip: Strip, second: Piece, corners: [(Mark, Mark)]) -> Int {
  corners.sum(((a, b)) => on_shared_paver(strip, second, b).0 - a.x)
}

spec fn total_y(strip: Strip, second: Piece, corners: [(Mark, Mark)]) -> Int {
  corners.sum(((a, b)) => on_shared_paver(strip, second, b).1 - a.y)
}

pub proof fn room_is_enough(strip: Strip, first: Piece, second: Piece, kerf: Kerf) {
  require leaves_room(strip, first, second, kerf)
  claim stay_apart(strip, first, second, kerf)

  prove every corners: List<(Mark, Mark)> {
    if every (a, b) in corners { first.marks.has(a) and second.marks.has(b) } {
      length_squared(total_x(strip, second, corners), total_y(strip, second, corners))
        >= (kerf * corners.size) * (kerf * corners.size)
    }
  } by {
    averages_stay_apart(strip, first, second, kerf, corners)
  }
}

proof fn averages_stay_apart(
  strip: Strip,
  first: Piece,
  second: Piece,
  kerf: Kerf,
  corners: [(Mark, Mark)],
) {
  require leaves_room(strip, first, second, kerf)
  require every (a, b) in corners { first.marks.has(a) and second.marks.has(b) }
  claim length_squared(total_x(strip, second, corners), total_y(strip, second, corners))
    >= (kerf * corners.size) * (kerf * corners.size)

  if corners.size > 0 {
    spec gap = strip.far - strip.near
    steps_cross(strip, first, second, kerf, corners)
    widths_add_up(gap, kerf, length_squared(strip.across.x, strip.across.y), corners.size)
    crossing_is_long(
      strip.across.x,
      strip.across.y,
      total_x(strip, second, corners),
      total_y(strip, second, corners),
      gap * corners.size,
      kerf * corners.size,
    )
  }
}

// Each step crosses the strip, so together they cross it as many times.
proof fn steps_cross(
  strip: Strip,
  first: Piece,
  second: Piece,
  kerf: Kerf,
  corners: [(Mark, Mark)],
) {
  require leaves_room(strip, first, second, kerf)
  require every (a, b) in corners { first.marks.has(a) and second.marks.has(b) }
  claim level(strip, (total_x(strip, second, corners), total_y(strip, second, corners)))
    >= (strip.far - strip.near) * corners.size

  if corners.size > 0 {
    steps_cross(strip, first, second, kerf, corners[..corners.size - 1])
  }
}

proof fn widths_add_up(gap: Int, kerf: Int, unit: Int, count: Int) {
  require gap * gap >= kerf * kerf * unit
  claim (gap * count) * (gap * count) >= (kerf * count) * (kerf * count) * unit
}

// Any step that crosses a strip is at least as long as the strip is wide.
proof fn crossing_is_long(x: Int, y: Int, dx: Int, dy: Int, gap: Int, kerf: Int) {
  require x != 0 or y != 0, 0 < gap <= x * dx + y * dy, gap * gap >= kerf * kerf * (x * x + y * y)
  claim dx * dx + dy * dy >= kerf * kerf

  spec along = x * dx + y * dy
  spec aside = x * dy - y * dx

  // This is Pythagoras, for the parts of the step that go across the strip and along it.
  prove (x * x + y * y) * (dx * dx + dy * dy) == along * along + aside * aside
  squares_grow(gap, along)
  prove aside * aside >= 0
}

proof fn squares_grow(small: Int, large: Int) {
  require 0 < small <= large
  claim small * small <= large * large
}

// A piece that's turned stays on the paver, and keeps its size. Its corners still go the same way
// round, so it hasn't been flipped face down.
pub proof fn turning_keeps_a_piece(strip: Strip, piece: Piece, a: Mark, b: Mark, c: Mark) {
  require piece.marks.has(a), piece.marks.has(b), piece.marks.has(c)

  spec p = on_shared_paver(strip, piece, a)
  spec q = on_shared_paver(strip, piece, b)
  spec r = on_shared_paver(strip, piece, c)
  claim 0 <= p.0 <= piece.format.length and 0 <= p.1 <= piece.format.width
  claim length_squared(q.0 - p.0, q.1 - p.1) == length_squared(b.x - a.x, b.y - a.y)
  claim (q.0 - p.0) * (r.1 - p.1) - (q.1 - p.1) * (r.0 - p.0)
    == (b.x - a.x) * (c.y - a.y) - (b.y - a.y) * (c.x - a.x)
}
