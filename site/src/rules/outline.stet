// The patio's edge, which is a curve through some handles. Only an edge that can be paved exists.
import json { Json }
import math { pi }
import ./geometry { Bounds, Point, Ring, around, distance, point, turn }
import ./spline

// These leave room for the deepest border to go round any bend, and through any neck.
pub const tightest_radius = 400
pub const narrowest_neck = 750

pub const largest_side = 12_000
pub const fewest_handles = 3
pub const most_handles = 24
const closest_handles = 150.0

// A place in the garden, in whole millimetres.
pub data Spot { x: Coordinate, y: Coordinate }
pub Spot is Json

pub type Coordinate = Int where -50_000 <= it <= 50_000

pub fn Spot.near(place: Point) -> Spot {
  Spot { x: to_coordinate(place.x), y: to_coordinate(place.y) }
}

pub fn to_coordinate(value: F64) -> Coordinate { value.round().to_int_clamped(-50_000, 50_000) }

pub fn Spot.point(self) -> Point { point(F64(@x), F64(@y)) }

// Why a curve can't be a patio's edge.
pub type Flaw = too_few_handles | too_many_handles | crowded | too_big | tight_bend | pinched

pub type Outline { pub readonly handles: List<Spot> }
  claim flaw_of(@handles) is none

pub Outline is Json

pub fn Outline.new(take handles: List<Spot>) -> Outline {
  if flaw_of(handles) is some(flaw) { fail flaw }
  Outline { handles }
}

pub fn curve_through(handles: [Spot]) -> Ring { spline.curve(handles.map(spot => spot.point())) }

pub fn Outline.curve(self) -> Ring { curve_through(@handles) }

pub fn Outline.bounds(self) -> Bounds { Bounds.of(@curve()) }

// The point of the curve that's half way from each handle to the next.
pub fn Outline.midpoints(self) -> List<Point> {
  spline.spans(@handles.map(spot => spot.point())).map(span => span[span.size / 2])
}

fn flaw_of(handles: [Spot]) -> Flaw? {
  if handles.size < fewest_handles { return :too_few_handles }
  if handles.size > most_handles { return :too_many_handles }
  for i, spot in handles {
    if distance(spot.point(), around(handles, i + 1).point()) < closest_handles { return :crowded }
  }

  curve = curve_through(handles)
  bounds = Bounds.of(curve)
  if is_too_big(bounds.width(), bounds.height()) { return :too_big }
  if bends_too_tightly(curve) { return :tight_bend }

  // A curve with a negative area has been pulled through itself, and is inside out.
  if geometry.area(curve) <= 0.0 or is_pinched(curve) { return :pinched }
  none
}

// Sizes are given to the nearest centimetre, and the limit is judged in the same way.
pub fn is_too_big(width: F64, depth: F64) -> Bool { max(width, depth) >= F64(largest_side) + 5.0 }

fn bends_too_tightly(curve: [Point]) -> Bool {
  for i, here in curve {
    (behind, ahead) = (here - around(curve, i - 1), around(curve, i + 1) - here)
    length = (behind.length() + ahead.length()) / 2.0
    if turn(behind, ahead).abs() * F64(tightest_radius) > length { return true }
  }

  false
}

// Whether the curve comes back close to itself, after it has had time to go round a bend.
fn is_pinched(curve: [Point]) -> Bool {
  var walked = 0.0
  var reached = List<F64>()
  for i, here in curve {
    reached.push(walked)
    walked += distance(here, around(curve, i + 1))
  }

  half_turn = pi * F64(tightest_radius)
  for i, here in curve {
    for j in 0..i {
      apart = reached[i] - reached[j]
      if apart < half_turn { break }
      is_close = (here - curve[j]).length_squared() < F64(narrowest_neck * narrowest_neck)
      if is_close and walked - apart >= half_turn { return true }
    }
  }

  false
}

pub fn Outline.with_handle_at(self, position: Size, place: Point) -> Outline {
  var handles = copy @handles
  handles[position] = Spot.near(place)
  Outline(handles)
}

// Adds a handle on the curve, half way from the one at this position to the next.
pub fn Outline.with_handle_after(self, position: Size) -> Outline {
  var handles = copy @handles
  handles.insert(position + 1, Spot.near(@midpoints()[position]))
  Outline(handles)
}

pub fn Outline.without_handle(self, position: Size) -> Outline {
  var handles = copy @handles
  _ = handles.remove(position)
  Outline(handles)
}
