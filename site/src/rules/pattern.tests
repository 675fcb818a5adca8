import ./samples { block }

fn windows(pattern: Pattern, bounds: Bounds) -> List<Bounds> {
  pattern.slots_in(bounds).map(slot => pattern.window(slot))
}

fn corners(bond: Bond, bounds: Bounds) -> List<(F64, F64, F64)> {
  found = windows(Pattern { bond, format: block, shift: Shift {} }, bounds)
  found.map(window => (window.top, window.left, window.width())).sorted()
}

test "brick rows are staggered by half a paver" {
  expect corners(:brick, Bounds { left: 10, top: 10, right: 250, bottom: 150 })
    == [(0.0, 0.0, 200.0), (0.0, 203.0, 200.0), (103.0, -101.5, 200.0), (103.0, 101.5, 200.0)]
}

test "in herringbone, an upright paver stands at the end of each flat one" {
  expect corners(:herringbone, Bounds { left: 110, top: 10, right: 250, bottom: 150 })
    == [(-100.0, 203.0, 100.0), (0.0, 0.0, 200.0), (103.0, 103.0, 200.0)]
}

test "with their joints, the slots cover each point once" (pattern: Pattern, x: Slide, y: Slide) {
  spot = point(F64(x) + 0.25, F64(y) + 0.25)
  near = windows(pattern, Bounds.of([spot]).grown(2.0))
  expect near.count(window => window.grown(1.5).surrounds(spot)) == 1
}

test "a paver's pose puts its face in its slot" (pattern: Pattern) {
  for slot in pattern.slots_in(Bounds { left: 0, top: 0, right: 400, bottom: 400 }) {
    face = pattern.format.face().map(corner => pattern.pose(slot).to_outer(corner))
    expect Bounds.of(face) == pattern.window(slot)
  }
}

test "the shortest slide lays the same pattern" (pattern: Pattern) {
  bounds = Bounds { left: 0, top: 0, right: 500, bottom: 500 }
  short = Pattern { ..pattern, shift: Shift.near(pattern.shortest(pattern.shift.offset())) }
  expect short.shift.offset().length() < 300.0
  (before, after) = (windows(pattern, bounds), windows(short, bounds))
  expect before.size == after.size and before.all(window => after.has(window))
}
