import ./shapes { Shape }

fn through(places: [(Int, Int)]) -> Outline { Outline(places.map(((x, y)) => Spot { x, y })) }

fn circle(radius: Int) -> Outline {
  through([(-radius, 0), (0, -radius), (radius, 0), (0, radius)])
}

test "four handles on a circle give that circle" {
  curve = circle(1500).curve()
  expect curve.all(place => place.length().is_near(1500.0, 1.0))
  expect geometry.area(curve).is_near(pi * 1500.0 * 1500.0, 5000.0)
}

test "every shape can be paved, and its curve goes through its handles" {
  for shape in Shape.all {
    curve = shape.outline().curve()
    expect shape.outline().handles.all(spot => curve.has(spot.point()))
  }
}

test "a bend may be a little wider than 400 mm, and no tighter" {
  expect circle(420).handles.size == 4
  expect circle(390) fails Flaw.tight_bend
}

test "a curve can't be pinched, crossed or turned inside out" {
  expect dumbbell(400).handles.size == 8
  expect dumbbell(350) fails Flaw.pinched
  expect dumbbell(-400) fails Flaw.pinched
  expect Outline(circle(1500).handles.reversed()) fails Flaw.pinched
}

// Two lobes, with a neck between them that's twice as wide as this.
fn dumbbell(neck: Int) -> Outline {
  upper = [(-4500, 0), (-3000, -1500), (0, -neck), (3000, -1500)]
  through(upper + upper.map(((x, y)) => (-x, -y)))
}

test "handles can't be too few, or on top of each other" {
  expect circle(1500).without_handle(0).without_handle(0) fails Flaw.too_few_handles
  expect circle(1500).with_handle_at(0, point(0, -1500)) fails Flaw.crowded
}

test "a patio is 12 m across at most" {
  expect circle(6000).bounds().width() == 12_000.0
  expect circle(6003) fails Flaw.too_big
}

test "a new handle goes on the curve, between its neighbours" {
  added = circle(1500).with_handle_after(3)
  expect added.handles.size == 5
  expect distance(added.handles[4].point(), point(-1061, 1061)) < 30.0

  // The spline only gives an exact circle for evenly spaced handles, so the curve gives a little.
  expect added.curve().all(place => place.length().is_near(1500.0, 5.0))
}
