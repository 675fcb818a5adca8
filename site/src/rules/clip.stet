// Finds the parts of a region that show through a rectangular window, such as a paver's face.
//
// The region may be concave, so one window can show several separate parts. Each is traced by
// following the region's edge while that's in the window, and the window's frame while it isn't.
import ./geometry { Bounds, Point, Ring, around, distance }

pub data Edge { from: Point, to: Point }

// Edges are no longer than this, so that each one is near only a few pavers.
const longest_edge = 250.0

// A stroke that's shorter than this only grazes one of the window's corners.
const graze = 0.000001

// A ring's edges, ready for clipping. Windows are always at whole or half millimetres. Each corner
// is moved a hair's breadth off those, so that it's plainly inside or outside every window.
pub fn edges_of(ring: [Point]) -> List<Edge> {
  var corners = List<Point>()
  for i, from in ring {
    to = around(ring, i + 1)
    steps = (distance(from, to) / longest_edge).ceil()
    for step in 0..steps.to_int_clamped() {
      corners.push(from.mix(to, F64(step) / steps).map(x => ((x * 64.0).floor() + 0.5) / 64.0))
    }
  }

  edges = List.filled_by(corners.size, i => Edge { from: corners[i], to: around(corners, i + 1) })
  edges.filter(edge => edge.from != edge.to)
}

// The part of an edge that's in the window.
data Stroke { from: Point, to: Point, enters: Bool, leaves: Bool }

pub fn Edge.touches(self, window: Bounds) -> Bool { @stroke_in(window) is not none }

fn Edge.stroke_in(self, window: Bounds) -> Stroke? {
  way = @to - @from
  (first_x, last_x) = try times_between(@from.x, way.x, window.left, window.right)
  (first_y, last_y) = try times_between(@from.y, way.y, window.top, window.bottom)
  (first, last) = (max(0.0, max(first_x, first_y)), min(1.0, min(last_x, last_y)))
  if (last - first) * way.length() < graze { return none }

  (enters, leaves) = (not window.surrounds(@from), not window.surrounds(@to))
  from = if enters { @from + way * first } else { @from }
  to = if leaves { @from + way * last } else { @to }
  Stroke { from, to, enters, leaves }
}

// When something that moves steadily is between two limits.
fn times_between(start: F64, speed: F64, low: F64, high: F64) -> (F64, F64)? {
  if speed == 0.0 {
    return if low < start < high { (0.0, 1.0) } else { none }
  }

  (at_low, at_high) = ((low - start) / speed, (high - start) / speed)
  (min(at_low, at_high), max(at_low, at_high))
}

// The parts of a region that are in the window, given all of its edges that touch the window. If
// no edge does, there's nothing to trace, and the window is wholly inside or wholly outside.
pub fn parts_in(window: Bounds, edges: [Edge]) -> List<Ring> {
  strokes = edges.filter_map(edge => edge.stroke_in(window))
  var is_traced = List.filled(strokes.size, false)
  var parts = List<Ring>()
  for start in 0..strokes.size {
    var part = Ring(), at = start
    while not is_traced[at] {
      is_traced[at] = true
      stroke = strokes[at]
      at = stroke_after(at, strokes, window)
      part.push(stroke.from)
      if stroke.leaves {
        part.push(stroke.to)
        part.extend(corners_between(stroke.to, strokes[at].from, window))
      }
    }

    if not part.is_empty() { parts.push(part) }
  }

  parts
}

fn stroke_after(at: Size, strokes: [Stroke], window: Bounds) -> Size {
  end = strokes[at].to
  if not strokes[at].leaves {
    if strokes.get(at + 1)?.from == end { return at + 1 }
    return strokes.find_where(next => next.from == end) else panic("an edge leads nowhere")
  }

  entries = List.filled_by(strokes.size, i => i).filter(i => strokes[i].enters)
  nearest = entries.min_by(i => frame_distance(end, strokes[i].from, window))
  nearest else panic("an edge leaves the window, and none comes in")
}

// The window's corners that are passed in going clockwise from one point of its frame to another.
fn corners_between(from: Point, to: Point, window: Bounds) -> List<Point> {
  journey = frame_distance(from, to, window)
  window.corners()
    .filter(corner => frame_distance(from, corner, window) < journey)
    .sorted_by(corner => frame_distance(from, corner, window))
}

// How far it is from one point of the frame to another, going clockwise.
fn frame_distance(from: Point, to: Point, window: Bounds) -> F64 {
  lap = 2.0 * (window.width() + window.height())
  (frame_position(to, window) - frame_position(from, window)).floor_mod(lap)
}

// The top and the right side are on one side of a diagonal, and the other two are on the other.
fn frame_position(spot: Point, window: Bounds) -> F64 {
  (x, y) = (spot.x - window.left, spot.y - window.top)
  if x * window.height() >= y * window.width() { x + y } else { -(x + y) }
}
