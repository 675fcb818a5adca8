import ./drawn { Choices, distance_to_edge }
import ./patios { circle, outline_through }
import ./spline

test "a circle is pegged evenly, starting at its first handle" {
  found = pegs(circle())
  expect found.size == 16 and found[0] == point(0, 1500)
  for i, peg in found {
    expect distance(peg, point(1500, 1500)).is_near(1500.0, 1.0)
    expect distance(peg, around(found, i + 1)).is_near(585.0, 50.0)
  }
}

// A chord that's 900 mm from the middle of a circle of 1500 mm is 2400 mm long.
test "pegs stop at the wall, with one at each end of it" {
  design = Design { ..circle(), wall: 600 }
  measured = pegs(design).map(peg => measure(peg, Plan(design).bounds()))
  expect measured.filter(((_, down)) => down <= 0) == [(300, 0), (2700, 0)]
}

test "a hose through the pegs finds a small bay in a large patio" {
  handles = [
    (937, 4440), (3718, 844), (10_405, 424), (10_459, 947), (10_260, 1475), (10_505, 2177),
    (8554, 5148), (1903, 5187), (1295, 4840),
  ]
  design = Design { outline: outline_through(handles) }
  hose = spline.curve(pegs(design))
  for place in design.outline.curve() { expect distance_to_edge(hose, place) < 35.0 }
}

test "the pegs are on the edge, and a string round them is within 35 mm of it" (choices: Choices) {
  set_time_limit(4m)
  design = choices.design()
  (curve, string) = (design.outline.curve(), pegs(design))
  wall = design.wall.map(level => F64(level)) else -1e6
  for peg in string {
    expect distance_to_edge(curve, peg) < 0.001 and peg.y > wall - 0.001
  }

  for place in curve {
    if place.y > wall { expect distance_to_edge(string, place) <= 35.0 }
  }
}

test "the first paver is a whole one near the middle, if there's any" {
  paver = first_paver(Plan(circle())) else panic("there's no first paver")
  expect paver.is_whole() and distance(paver.pose.origin, point(1500, 1500)) < 150.0
  expect first_paver(Plan(Design { ..circle(), wall: 2900 })) is none
}
