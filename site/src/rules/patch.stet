// The room that something takes up on a map.
import ./geometry { Bounds, Point, distance, point }

// A rectangle. `half` is how far it reaches from its middle, `along` and across that.
pub data Patch { middle: Point, along: Point, half: Point }

// The room for a dot or a line, among lettering of this size.
pub fn Patch.dot(middle: Point, size: F64) -> Patch {
  Patch { middle, along: point(1, 0), half: point(0.15, 0.15) * size }
}

pub fn Patch.line(from: Point, to: Point, size: F64) -> Patch {
  half = point(distance(from, to) / 2.0, 0.05 * size)
  Patch { middle: from.mix(to, 0.5), along: (to - from).normalize_or_zero(), half }
}

// How far the patch reaches from its middle in this direction.
fn Patch.reach(self, way: Point) -> F64 {
  @half.x * @along.dot(way).abs() + @half.y * @along.cross(way).abs()
}

pub fn Patch.is_inside(self, frame: Bounds) -> Bool {
  reach = point(@reach(point(1, 0)), @reach(point(0, 1)))
  frame.surrounds(@middle - reach) and frame.surrounds(@middle + reach)
}

// Two rectangles are apart only if there's a gap between them along one of their sides.
pub fn Patch.overlaps(self, other: Patch) -> Bool {
  @meets(other, @along)
    and @meets(other, @along.perpendicular())
    and @meets(other, other.along)
    and @meets(other, other.along.perpendicular())
}

fn Patch.meets(self, other: Patch, way: Point) -> Bool {
  (other.middle - @middle).dot(way).abs() < @reach(way) + other.reach(way)
}
