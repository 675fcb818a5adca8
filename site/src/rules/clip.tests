import ./geometry { point }
import ./samples { points }

const window = Bounds { left: 0, top: 0, right: 200, bottom: 100 }

// The areas of the parts of this region that are in the window, to the nearest ten.
fn areas_seen(corners: [(Int, Int)]) -> List<F64> {
  edges = edges_of(points(corners))
  parts_in(window, edges).map(part => (geometry.area(part) / 10.0).round() * 10.0).sorted()
}

test "a straight edge cuts off a corner, and either side of it can be the region" {
  expect areas_seen([(-60, -500), (560, -500), (-60, 120)]) == [1800.0]
  expect areas_seen([(560, -500), (560, 500), (-60, 500), (-60, 120)]) == [18_200.0]
}

test "a notch that goes right through a window leaves two parts" {
  notched = [
    (-50, -50), (50, -50), (50, 120), (80, 120), (80, -50), (250, -50), (250, 150), (-50, 150),
  ]
  expect areas_seen(notched) == [5000.0, 12_000.0]
}

test "a notch that stops short leaves one part" {
  notched = [
    (-50, -50), (50, -50), (50, 60), (80, 60), (80, -50), (250, -50), (250, 150), (-50, 150),
  ]
  expect areas_seen(notched) == [18_200.0]
}

test "a region's ring may start inside the window, or never leave it" {
  expect areas_seen([(150, 40), (300, 40), (300, 300), (150, 300)]) == [3000.0]
  expect areas_seen([(10, 10), (50, 10), (10, 40)]) == [600.0]
}

test "an edge may run through the window's corners" {
  expect areas_seen([(-100, -100), (400, -100), (400, 400)]) == [15_000.0]
  expect areas_seen([(-100, -100), (100, -100), (-100, 100)]).sum() == 0.0
}

type Place = Int where -3 <= it <= 7

// The corners are on a coarse grid, so that they often land on the frame and its corners.
test "a triangle's parts in a set of windows add up to it" (
  a: (Place, Place),
  b: (Place, Place),
  c: (Place, Place),
) {
  var ring = [a, b, c].map(((x, y)) => point(F64(x) * 50.0, F64(y) * 50.0))
  if geometry.area(ring) == 0.0 { return }
  if geometry.area(ring) < 0.0 { ring.reverse() }

  var seen = 0.0
  for left in [-200.0, 0.0, 200.0] {
    for top in [-200.0, -100.0, 0.0, 100.0, 200.0, 300.0] {
      pane = Bounds { left, top, right: left + 200.0, bottom: top + 100.0 }
      parts = parts_in(pane, edges_of(ring))
      seen += parts.sum(part => geometry.area(part))
      if parts.is_empty() and geometry.encloses(ring, pane.middle()) { seen += 20_000.0 }
    }
  }

  expect seen.is_near(geometry.area(ring), 20.0)
}
