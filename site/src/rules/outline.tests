import ./drawn { Choices }
import ./geometry { heading }
import ./patios { outline_through }
import ./shapes { Shape }

fn round_outline(radius: Int) -> Outline {
  outline_through([(-radius, 0), (0, -radius), (radius, 0), (0, radius)])
}

test "four handles on a circle give that circle" {
  curve = round_outline(1500).curve()
  expect curve.all(place => place.length().is_near(1500.0, 1.0))
  expect geometry.area(curve).is_near(pi * 1500.0 * 1500.0, 5000.0)
}

test "every shape can be paved, and its curve goes through its handles" {
  for shape in Shape.all {
    curve = shape.outline().curve()
    expect shape.outline().handles.all(spot => curve.has(spot.point()))
  }
}

test "a bend may be a little wider than 400 mm, and no tighter" {
  expect round_outline(420).handles.size == 4
  expect round_outline(390) fails Flaw.tight_bend
}

test "a curve can't be pinched, crossed or turned inside out" {
  expect dumbbell(400).handles.size == 8
  expect dumbbell(350) fails Flaw.pinched
  expect dumbbell(-400) fails Flaw.pinched
  expect Outline(round_outline(1500).handles.reversed()) fails Flaw.pinched
}

// Two lobes, with a neck between them that's twice as wide as this.
fn dumbbell(neck: Int) -> Outline {
  upper = [(-4500, 0), (-3000, -1500), (0, -neck), (3000, -1500)]
  outline_through(upper + upper.map(((x, y)) => (-x, -y)))
}

test "handles can't be too few, or on top of each other" {
  expect round_outline(1500).without_handle(0).without_handle(0) fails Flaw.too_few_handles
  expect round_outline(1500).with_handle_at(0, point(0, -1500)) fails Flaw.crowded
}

test "a patio is 12 m across at most" {
  expect round_outline(6000).bounds().width() == 12_000.0
  expect round_outline(6003) fails Flaw.too_big
}

test "a new handle goes on the curve, between its neighbours" {
  added = round_outline(1500).with_handle_after(3)
  expect added.handles.size == 5
  expect distance(added.handles[4].point(), point(-1061, 1061)) < 30.0

  // The spline only gives an exact circle for evenly spaced handles, so the curve gives a little.
  expect added.curve().all(place => place.length().is_near(1500.0, 5.0))
}

fn ring_of(count: Int) -> Outline {
  Outline(List.filled_by(count, i => Spot.near(heading(2.0 * pi * F64(i) / F64(count)) * 3000.0)))
}

test "an edge may have 24 points, and no more" {
  expect ring_of(24).handles.size == 24
  expect ring_of(24).with_handle_after(0) fails Flaw.too_many_handles
}

// An outline's claim goes through `flaw_of`, so this measures the limits in other ways.
test "however an edge is drawn, it keeps to its limits" (choices: Choices) {
  set_time_limit(4m)
  curve = choices.design().outline.curve()
  var reached: List<F64> = [0.0]
  for i, here in curve {
    // The circle through three points has a radius of their triangle's sides over four areas.
    (behind, ahead) = (around(curve, i - 1), around(curve, i + 1))
    sides = distance(behind, here) * distance(here, ahead) * distance(ahead, behind)
    expect sides >= 399.0 * 4.0 * geometry.area([behind, here, ahead]).abs()
    reached.push(reached[i] + distance(here, ahead))
  }

  for i, here in curve {
    for j in 0..i {
      expect (here.x - curve[j].x).abs() < 12_005.0 and (here.y - curve[j].y).abs() < 12_005.0

      // Points that are less than half a turn of the tightest bend apart are just neighbours.
      walk = min(reached[i] - reached[j], reached[curve.size] - reached[i] + reached[j])
      if walk > 1260.0 { expect distance(here, curve[j]) >= 750.0 }
    }
  }
}
