// Changes to the patio's shape and size, which have to take the wall along with them.
import ./design { Design }
import ./geometry { Bounds, Point, distance, point }
import ./outline { Coordinate, Flaw, Outline, Spot, is_too_big, tightest_radius, to_coordinate }
import ./spline
import ./wall

// A new wall cuts off the top third of the outline.
fn wall_for(outline: Outline) -> Coordinate {
  to_coordinate(outline.bounds().top + outline.bounds().height() / 3.0)
}

pub fn set_wall(edit design: Design, has_wall: Bool) {
  design.wall = if has_wall { wall_for(design.outline) } else { none }
}

pub fn replace_outline(edit design: Design, outline: Outline) {
  design.outline = outline
  set_wall(edit design, design.wall is not none)
}

// The bounds of the part that's paved, or none if it's all behind the wall.
pub fn paved_bounds(design: Design) -> Bounds? { bounds_below(design.outline.curve(), design.wall) }

fn bounds_below(curve: [Point], level: Int?) -> Bounds? {
  corners = wall.trim(curve, level).flat_map(ring => ring)
  if corners.is_empty() { none } else { Bounds.of(corners) }
}

fn is_of_size(bounds: Bounds, width: F64, depth: F64, tolerance: F64) -> Bool {
  bounds.width().is_near(width, tolerance) and bounds.height().is_near(depth, tolerance)
}

// A stretch that takes a handle this many millimetres away has gone far past any size of patio.
const runaway = 100_000.0

// Stretches the patio away from the wall until its paved part is this size, or else fails with the
// flaw that it would have. The curve bends differently once its handles have been stretched, so it
// takes some rounds to settle. One that never does is being squeezed harder than it can bend.
pub fn resized(design: Design, width: F64, depth: F64) -> Design {
  if is_too_big(width, depth) { fail Flaw.too_big }
  if min(width, depth) < F64(tightest_radius) { fail Flaw.tight_bend }

  var handles = design.outline.handles.map(spot => spot.point())
  for _ in 0..60 {
    paved = bounds_below(spline.curve(handles), design.wall) else break
    if is_of_size(paved, width, depth, 0.5) {
      // Rounding two handles that are close together can swing the curve by several millimetres.
      rounded = Design { ..design, outline: Outline(handles.map(place => Spot.near(place))) }
      if paved_bounds(rounded) is some(now) and is_of_size(now, width, depth, 4.5) {
        return rounded
      }

      handles = rounded.outline.handles.map(spot => spot.point())
      continue
    }

    corner = point(paved.left, paved.top)
    stretch = point(width / paved.width(), depth / paved.height())
    handles = handles.map(place => corner + (place - corner) * stretch)

    // Each round can stretch the part behind the wall further, and a curve's cost grows with it.
    if not handles.all(place => distance(place, corner) < runaway) { fail Flaw.too_big }
  }

  fail Flaw.tight_bend
}
