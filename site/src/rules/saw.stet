// How two pieces can come out of one paver with room for the blade between them.
import math { tau }
import ./clearance { leaves_room, lies_between, on_shared_paver }
import ./geometry { heading }
import ./piece { Mark, Piece }

// The width of stone that the blade turns to dust, in millimetres.
pub type Kerf = Int where 1 <= it <= 10, "A saw cut is 1 to 10 mm wide."

// A direction across a paver. It's in whole numbers, so that nothing about a cut is rounded.
pub data Direction { x: Component, y: Component } where x != 0 or y != 0
pub type Component = Int where -1000 <= it <= 1000

// How far a mark lies in this direction, in units of which `self` is a millimetre's worth.
pub fn Direction.level(self, mark: Mark) -> Int { @x * mark.x + @y * mark.y }

// A straight strip across a paver, between two levels. The first piece is on its near side, and
// the second is on its far side. The second may be turned end for end, which keeps its moulded
// edges on the paver's edges. It's never flipped, since a paver has only one good face.
pub data Strip { across: Direction, near: Level, far: Level, turns_second: Bool }
pub type Level = Int where -600_000 <= it <= 600_000

// Where one of the second piece's marks is on the shared paver.
pub fn Strip.place(self, second: Piece, mark: Mark) -> Mark {
  claim (result.x, result.y) == on_shared_paver(self, second, mark)

  if not @turns_second { return mark }
  Mark { x: second.format.length - mark.x, y: second.format.width - mark.y }
}

// Whether the strip is at least as wide as the blade, and lies between the pieces.
pub fn Strip.separates(self, first: Piece, second: Piece, kerf: Kerf) -> Bool {
  claim result == leaves_room(self, first, second, kerf)

  first.format == second.format
    and @is_as_wide_as(kerf)
    and first.marks.all(mark => @across.level(mark) <= @near)
    and second.marks.all(mark => @across.level(@place(second, mark)) >= @far)
}

// The same, for two shapes that are already where they lie on the paver.
pub fn Strip.is_between(self, first: [Mark], second: [Mark], kerf: Kerf) -> Bool {
  claim result == lies_between(self, first, second, kerf)

  @is_as_wide_as(kerf)
    and first.all(mark => @across.level(mark) <= @near)
    and second.all(mark => @across.level(mark) >= @far)
}

fn Strip.is_as_wide_as(self, kerf: Kerf) -> Bool {
  gap = @far - @near
  gap > 0 and gap * gap >= kerf * kerf * (@across.x * @across.x + @across.y * @across.y)
}

// Cuts are tried at every five degrees.
const direction_count = 72

// `unit` is how many of the direction's levels make a millimetre.
data Bearing { across: Direction, unit: F64 }

const bearings: List<Bearing> = List.filled_by(direction_count, i => {
  way = heading(tau * F64(i) / F64(direction_count)) * 1000.0
  x = way.x.round().to_int_clamped(-1000, 1000)
  y = way.y.round().to_int_clamped(-1000, 1000)
  Bearing { across: Direction { x, y }, unit: F64(x).hypot(F64(y)) }
})

// The lowest and highest levels of a piece in each direction that's tried. They're all that the
// search for a strip needs, and are worked out once for each piece.
pub type Profile { corner: Mark, spans: List<(Level, Level)> }

pub fn Profile.of(piece: Piece) -> Profile {
  spans = bearings.map(bearing => {
    var low: Level = 600_000, high: Level = -600_000
    for mark in piece.marks {
      low = min(low, bearing.across.level(mark))
      high = max(high, bearing.across.level(mark))
    }

    (low, high)
  })

  Profile { corner: Mark { x: piece.format.length, y: piece.format.width }, spans }
}

// Looks for the widest strip that leaves room for the blade between two pieces.
pub fn widest_strip(first: Profile, second: Profile, kerf: Kerf) -> Strip? {
  var best: Strip? = none, best_width = F64(kerf)
  for i, bearing in bearings {
    near = first.spans[i].1
    (as_laid, highest) = second.spans[i]
    turned = bearing.across.level(second.corner) - highest
    far = max(as_laid, turned)
    if F64(far - near) >= best_width * bearing.unit {
      best = Strip { across: bearing.across, near, far, turns_second: turned > as_laid }
      best_width = F64(far - near) / bearing.unit
    }
  }

  best
}

// The widest strip that leaves room for the blade between two shapes, just where they lie.
pub fn strip_between(first: [Mark], second: [Mark], kerf: Kerf) -> Strip? {
  claim if result is some(strip) { lies_between(strip, first, second, kerf) }

  var best: Strip? = none, best_width = 0.0
  for bearing in bearings {
    near = try first.map(mark => bearing.across.level(mark)).max()
    far = try second.map(mark => bearing.across.level(mark)).min()
    strip = Strip { across: bearing.across, near, far, turns_second: false }
    width = F64(far - near) / bearing.unit
    if strip.is_as_wide_as(kerf) and width >= best_width { (best, best_width) = (strip, width) }
  }

  best
}
