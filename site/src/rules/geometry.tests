// An L with arms 30 long and 10 thick.
fn ell() -> Ring {
  [point(0, 0), point(30, 0), point(30, 10), point(10, 10), point(10, 30), point(0, 30)]
}

test "an L has the area, perimeter, centre and bounds worked out by hand" {
  expect area(ell()) == 500.0
  expect area(ell().reversed()) == -500.0
  expect perimeter(ell()) == 120.0
  expect centroid(ell()) == point(11, 11)
  expect Bounds.of(ell()) == Bounds { left: 0, top: 0, right: 30, bottom: 30 }
}

test "an L encloses its arms, and not the notch between them" {
  expect encloses(ell(), point(25, 5)) and encloses(ell(), point(5, 25))
  expect encloses(ell(), point(5, 10))
  expect not encloses(ell(), point(20, 20)) and not encloses(ell(), point(-5, 10))
}

test "a pose turns a shape without flipping it, and can be undone" {
  pose = Pose { origin: point(100, 50), along: point(0, 1) }
  expect pose.to_outer(point(20, 5)) == point(95, 70)
  expect pose.to_inner(point(95, 70)) == point(20, 5)
  expect area(ell().map(corner => pose.to_outer(corner))) == 500.0
}

test "an L turns at its six corners, and not part way along a side or at the tip of a tail" {
  ragged = [point(0, 0), point(12, 0), point(45, 0)] + ell()[1..] + [point(0, 9)]
  expect turns_of(ell()) == ell() and turns_of(ragged) == ell()
}

// The L's inner corner is 14.1 mm from the line between the corners on each side of it.
test "an L's landmarks go round from the first that's given, and skip a corner within the slack" {
  expect landmarks(ell(), [2, 4], 1.0) == [2, 3, 4, 5, 0, 1]
  expect landmarks(ell(), [2, 4], 14.0) == [2, 3, 4, 0]
  expect landmarks(ell(), [2, 4], 15.0) == [2, 4, 0]
  expect landmarks(ell(), [5], 1.0) == [5, 0, 1, 2, 3, 4]
}
