// Patios as a clerk might draw them, and plain ways to measure them, for tests to share.
import random
import ./border { Course }
import ./cut_back { Cure }
import ./cutting { Cut, SawnPaver }
import ./design { Angle, Design }
import ./geometry { Point, Ring, around, distance, point }
import ./outline { Outline }
import ./pattern { Pattern }
import ./saw { Kerf }
import ./shapes { Shape }
import ./siting

pub type Wall = Int where -100 <= it <= 3300
pub type Side = Int where 800 <= it <= 6000
pub type PointCount = Int where 0 <= it <= 20

pub data Choices {
  shape: Shape,
  seed: u32,
  pattern: Pattern,
  angle: Angle,
  course: Course,
  wall: Wall?,
  kerf: Kerf,
  size: (Side, Side)? = none,
  added_points: PointCount = 0,
  cut_back: Cure = :off,
}

// Pulls the handles about at random, which takes the curve close to the limits of what's allowed.
fn pull_about(edit outline: Outline, edit dice: random.Rng, pulls: Int, reach: F64) {
  for _ in 0..pulls {
    handle = dice.below(outline.handles.size)
    pull = point(dice.float() - 0.5, dice.float() - 0.5) * reach
    outline = outline.with_handle_at(handle, outline.handles[handle].point() + pull) catch _ {
      continue
    }
  }
}

// Whatever the page would refuse is left undone.
pub fn Choices.design(self) -> Design {
  var outline = @shape.outline(), dice = random.new(@seed)
  pull_about(edit outline, edit dice, 20, 1200.0)
  Pattern { bond, format, shift } = @pattern
  var design = Design {
    outline,
    bond,
    format,
    shift,
    angle: @angle,
    course: @course,
    wall: @wall.map(level => level),
    kerf: @kerf,
    cut_back: @cut_back,
  }

  if @size is some((width, depth)) {
    design = siting.resized(design, F64(width), F64(depth)) catch _ { design }
  }

  for _ in 0..@added_points {
    handle = dice.below(design.outline.handles.size)
    design.outline = design.outline.with_handle_after(handle) catch _ { continue }
    pull_about(edit design.outline, edit dice, 6, 700.0)
  }

  design
}

// Each of a paver's pieces, with its shape where it lies on the paver.
pub fn shapes_on(paver: SawnPaver) -> List<(Cut, Ring)> {
  first = (paver.first, paver.first.piece.marks.map(mark => mark.point()))
  (second, strip) = paver.second else return [first]
  far = second.piece.format.face()[2]
  placed =
    second.piece.marks.map(it => if strip.turns_second { far - it.point() } else { it.point() })
  [first, (second, placed)]
}

pub fn distance_to_line(from: Point, to: Point, spot: Point) -> F64 {
  way = to - from
  distance(spot, from + way * ((spot - from).dot(way) / way.length_squared()).clamp(0.0, 1.0))
}

pub fn distance_to_edge(ring: [Point], spot: Point) -> F64 {
  var nearest = F64.infinity()
  for i, from in ring {
    nearest = min(nearest, distance_to_line(from, around(ring, i + 1), spot))
  }

  nearest
}

pub fn distance_to(ring: [Point], spot: Point) -> F64 {
  if geometry.encloses(ring, spot) { 0.0 } else { distance_to_edge(ring, spot) }
}

// The corners of a rectangle that's turned clockwise by this many degrees.
pub fn rectangle(middle: Point, width: F64, height: F64, degrees: F64) -> Ring {
  along = geometry.heading(degrees.to_radians())
  [point(-1, -1), point(1, -1), point(1, 1), point(-1, 1)].map(
    corner => middle + (corner * point(width, height) / 2.0).rotate(along)
  )
}

// Two convex rings are apart if one lies wholly outside a side of the other.
pub fn are_apart(one: [Point], other: [Point]) -> Bool {
  is_beyond_a_side(one, other) or is_beyond_a_side(other, one)
}

fn is_beyond_a_side(ring: [Point], spots: [Point]) -> Bool {
  for i, from in ring {
    if spots.all(spot => (around(ring, i + 1) - from).cross(spot - from) < 0.0) { return true }
  }

  false
}
