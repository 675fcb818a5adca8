// Finds where a piece narrows and then widens again, which is where it would snap.
import ./geometry { Point, around, point }

// A waist has somewhere that's at least this many millimetres wider on each side of it.
const flare = 3

// Widths are rounded to this many parts of a millimetre, so that equal ones compare as equal.
const parts = 1_000_000

// A shape's narrowest waist, measured square across its paver or along it. It's in whole
// millimetres, rounded down.
pub fn narrowest(shape: [Point]) -> Int? {
  turned = shape.map(corner => point(corner.y, corner.x))
  (waists_among(widths(shape)) + waists_among(widths(turned))).min().map(width => width / parts)
}

fn waists_among(widths: [Int]) -> List<Int> {
  var waists = List<Int>()
  for i, width in widths {
    wider = width + flare * parts
    if widths[..i].any(other => other >= wider) and widths[i + 1..].any(other => other >= wider) {
      waists.push(width)
    }
  }

  waists
}

// How wide a shape is on each side of each corner, from left to right. Between corners it changes
// steadily, so it's never narrower or wider than these.
fn widths(shape: [Point]) -> List<Int> {
  var stops = shape.map(corner => corner.x)
  stops.sort_with((a, b) => a < b)
  var found = List<Int>()
  for i in 1..stops.size {
    (left, right) = (stops[i - 1], stops[i])
    if left == right { continue }
    middle = (left + right) / 2.0
    found.extend([width_at(shape, left, middle), width_at(shape, right, middle)])
  }

  found
}

// How much stone lies on the line at `x`, as it's reached from `beside`. The sides that bound the
// stone above run one way and those below it the other, so their heights add up to what's between.
fn width_at(shape: [Point], x: F64, beside: F64) -> Int {
  var width = 0.0
  for i, from in shape {
    to = around(shape, i + 1)
    if (from.x < beside) == (to.x < beside) { continue }
    y = from.y + (to.y - from.y) * (x - from.x) / (to.x - from.x)
    width += if to.x < from.x { y } else { -y }
  }

  (width.abs() * F64(parts)).round().to_int() else panic("a width isn't a number")
}
