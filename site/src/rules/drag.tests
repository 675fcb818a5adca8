import ./geometry { point }
import ./patios { circle }

// The circle against a wall, with its rows upright.
fn start() -> Design { Design { ..circle(), wall: 500, angle: 90 } }

fn dragged(grip: Grip, pulls: [Point]) -> Drag {
  var drag = Drag(start())
  for pull in pulls { drag.move(grip, pull) }
  drag
}

test "a handle follows the whole pull, and not the sum of the moves" {
  drag = dragged(:handle(2), [point(100, 0), point(400, 50)])
  expect drag.design.outline.handles[2] == Spot { x: 3400, y: 1550 }
  expect drag.refusal is none
}

test "a handle that's pulled too far stops on the way, and is free once it's brought back" {
  stuck = dragged(:handle(2), [point(-2900, 0)])
  expect stuck.refusal is not none
  expect 500 < stuck.design.outline.handles[2].x < 2500
  expect dragged(:handle(2), [point(-2900, 0), point(0, 0)]).design == start()
  expect dragged(:handle(2), [point(-2900, 0), point(0, 0)]).refusal is none
}

test "a handle can be dropped right on its neighbour" {
  expect dragged(:handle(0), [point(1500, -1500)]).refusal?.flaw == Flaw.crowded
}

test "the wall only moves up and down, and stays on the patio" {
  expect dragged(:wall, [point(300, 250)]).design.wall == 750
  expect dragged(:wall, [point(0, 9000)]).design.wall == 2400
  expect dragged(:wall, [point(0, -9000)]).design.wall == 0
}

test "the pattern follows the pointer, whichever way its rows run" {
  expect dragged(:pattern, [point(10, 40)]).design.shift == Shift { along: 40, across: -10 }
}

type Reach = Int where -15_000 <= it <= 15_000

test "any pulls on a handle leave the other handles alone" (pulls: List<(Reach, Reach)>) {
  drag = dragged(:handle(0), pulls.map(((x, y)) => point(F64(x), F64(y))))
  expect drag.design.outline.handles[1..] == start().outline.handles[1..]
}
