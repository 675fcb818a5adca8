// Plane geometry, in millimetres. As on a screen, x runs right and y runs down.
//
// A ring is a closed polygon, given as its corners. Rings run clockwise, so a ring's area is
// positive and its inside is to the right of each edge, where `perpendicular` points.
import vectors { Vec2 }

pub type Point = Vec2<F64>
pub type Ring = List<Point>

pub fn point(x: F64, y: F64) -> Point { Point { x, y } }

// The unit vector at this angle, which is in radians clockwise from the x axis.
pub fn heading(angle: F64) -> Point { point(angle.cos(), angle.sin()) }

// The angle through which one direction turns to face another. A turn to the right is positive.
pub fn turn(from: Point, to: Point) -> F64 { from.cross(to).atan2(from.dot(to)) }

pub fn distance(a: Point, b: Point) -> F64 { (b - a).length() }

// The item at any position of a list that goes round in a circle.
pub fn around<T: Copy>(items: [T], position: Int) -> T { items[position.floor_mod(items.size)] }

pub data Bounds { left: F64, top: F64, right: F64, bottom: F64 }

pub fn Bounds.of(points: [Point]) -> Bounds {
  first = points.first() else point(0.0, 0.0)
  var low = first, high = first
  for corner in points {
    low = low.min(corner)
    high = high.max(corner)
  }

  Bounds { left: low.x, top: low.y, right: high.x, bottom: high.y }
}

pub fn Bounds.width(self) -> F64 { @right - @left }
pub fn Bounds.height(self) -> F64 { @bottom - @top }
pub fn Bounds.middle(self) -> Point { point(@left + @right, @top + @bottom) / 2.0 }

pub fn Bounds.corners(self) -> Ring {
  [point(@left, @top), point(@right, @top), point(@right, @bottom), point(@left, @bottom)]
}

pub fn Bounds.grown(self, margin: F64) -> Bounds {
  Bounds {
    left: @left - margin,
    top: @top - margin,
    right: @right + margin,
    bottom: @bottom + margin,
  }
}

// The bounds that are this share of the way from these to the others.
pub fn Bounds.mix(self, other: Bounds, share: F64) -> Bounds {
  (from, to) = (@corners(), other.corners())
  Bounds.of([from[0].mix(to[0], share), from[2].mix(to[2], share)])
}

pub fn Bounds.holds(self, other: Bounds) -> Bool {
  other.corners().all(corner => @surrounds(corner))
}

pub fn Bounds.overlaps(self, other: Bounds) -> Bool {
  @left < other.right and other.left < @right and @top < other.bottom and other.top < @bottom
}

// A point on the boundary doesn't count.
pub fn Bounds.surrounds(self, spot: Point) -> Bool {
  @left < spot.x < @right and @top < spot.y < @bottom
}

// Where something lies: its own origin, and the unit vector along its own x axis. A pose can slide
// and turn a shape, but can't stretch it or flip it over.
pub data Pose { origin: Point, along: Point }

pub fn Pose.to_outer(self, inner: Point) -> Point { @origin + inner.rotate(@along) }

pub fn Pose.to_inner(self, outer: Point) -> Point {
  offset = outer - @origin
  point(offset.dot(@along), @along.cross(offset))
}

// Where something lies in the outer frame, if it has this pose in the inner one.
pub fn Pose.carry(self, inner: Pose) -> Pose {
  Pose { origin: @to_outer(inner.origin), along: inner.along.rotate(@along) }
}

// The pose that fills these bounds with a rectangle, whose x axis runs down them if it's upright.
pub fn Pose.filling(bounds: Bounds, is_upright: Bool) -> Pose {
  if is_upright {
    return Pose { origin: point(bounds.right, bounds.top), along: point(0, 1) }
  }

  Pose { origin: point(bounds.left, bounds.top), along: point(1, 0) }
}

pub fn area(ring: [Point]) -> F64 {
  var doubled = 0.0
  for i, corner in ring { doubled += corner.cross(around(ring, i + 1)) }
  doubled / 2.0
}

pub fn perimeter(ring: [Point]) -> F64 {
  var length = 0.0
  for i, corner in ring { length += distance(corner, around(ring, i + 1)) }
  length
}

// The ring's centre of gravity. It must have some area.
pub fn centroid(ring: [Point]) -> Point {
  var moment = point(0.0, 0.0)
  for i, corner in ring {
    next = around(ring, i + 1)
    moment += (corner + next) * corner.cross(next)
  }

  moment / (6.0 * area(ring))
}

// A ray from a point that's inside crosses the ring an odd number of times.
pub fn encloses(ring: [Point], spot: Point) -> Bool {
  var is_inside = false
  var from = ring.last() else return false
  for to in ring {
    if (from.y > spot.y) != (to.y > spot.y) {
      crossing = from.x + (to.x - from.x) * (spot.y - from.y) / (to.y - from.y)
      if crossing > spot.x { is_inside = not is_inside }
    }

    from = to
  }

  is_inside
}

// A ring without the points that it goes straight through, or that end a tail with no width.
pub fn turns_of(ring: [Point]) -> Ring {
  var turns: Ring = ring
  while first_in_line(turns) is some(position) { _ = turns.remove(position) }
  turns
}

fn first_in_line(ring: [Point]) -> Size? {
  for i, here in ring {
    if (here - around(ring, i - 1)).cross(around(ring, i + 1) - here) == 0.0 { return i }
  }

  none
}

// The positions of enough of a ring's corners that straight lines between them come within `slack`
// of all the rest. They go in order round the ring, and include the `given` ones, which ascend.
pub fn landmarks(ring: [Point], given: [Int], slack: F64) -> List<Int> {
  var found = List<Int>()
  for i, from in given {
    found += landmarks_from(ring, from, given.get(i + 1) else (given[0] + ring.size), slack)
  }

  found
}

// A stretch that strays too far from a straight line is split at its furthest corner.
fn landmarks_from(ring: [Point], from: Int, to: Int, slack: F64) -> List<Int> {
  var furthest = from, widest = slack
  for position in from + 1..to {
    gap = distance_to_side(around(ring, from), around(ring, to), around(ring, position))
    if gap > widest { (furthest, widest) = (position, gap) }
  }

  if furthest == from { return [from.floor_mod(ring.size)] }
  landmarks_from(ring, from, furthest, slack) + landmarks_from(ring, furthest, to, slack)
}

pub fn distance_to_side(start: Point, end: Point, spot: Point) -> F64 {
  way = (end - start).normalize_or_zero()
  distance(spot, start + way * (spot - start).dot(way).clamp(0.0, distance(start, end)))
}

// Whether a straight line goes further than `reach` outside a ring. One that comes within a
// twentieth of a millimetre of that may count too.
pub fn strays(from: Point, to: Point, ring: [Point], reach: F64) -> Bool {
  // A line is no further from a side than its ends are, and this settles most.
  for i, start in ring {
    end = around(ring, i + 1)
    if max(distance_to_side(start, end, from), distance_to_side(start, end, to)) <= reach {
      return false
    }
  }

  // Each step is too short to get out of reach.
  var walked = 0.0
  while walked <= distance(from, to) {
    room = reach + depth_in(ring, from + (to - from).normalize_or_zero() * walked)
    if room < 0.05 { return true }
    walked += room
  }

  false
}

// How far a spot is inside a ring. It's negative for one that's outside.
pub fn depth_in(ring: [Point], spot: Point) -> F64 {
  var nearest = F64.infinity()
  for i, start in ring {
    nearest = min(nearest, distance_to_side(start, around(ring, i + 1), spot))
  }

  if encloses(ring, spot) { nearest } else { -nearest }
}
