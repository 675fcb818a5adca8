import test_tabs { BrowserTab, css, open_tab, wait }
import ./helpers { dimensions, enter, figures, open_design, saved_design }
import ./rules/design { Design }
import ./rules/geometry { Point, point }
import ./rules/outline { Spot }
import ./rules/patios { circle, kidney }
import ./rules/pattern { Shift }

with test_tabs

const garden = css("#garden")
const right_handle = point(3000, 1500)

// Presses at a place in the garden, and pulls this many millimetres without letting go.
fn hold_and_pull(tab: BrowserTab, from: Point, pull: Point) {
  tab.point_at(garden, from.x, from.y)
  tab.pointer_down()
  tab.point_at(garden, from.x + pull.x, from.y + pull.y)
}

fn is_near(spot: Spot, x: Int, y: Int) -> Bool {
  (spot.x - x).abs() <= 8 and (spot.y - y).abs() <= 8
}

test "a point follows the pointer, the plan follows the point, and Undo takes back the whole drag" {
  tab = open_design(circle())
  before = figures(tab)
  hold_and_pull(tab, right_handle, point(300, 100))
  during = figures(tab)
  expect during != before and saved_design(tab) == circle()
  tab.pointer_up()
  expect is_near(saved_design(tab).outline.handles[2], 3300, 1600)
  tab.click("Undo")
  expect figures(tab) == before and tab.is_disabled("Undo")
  tab.click("Redo")
  tab.reload()
  expect figures(tab) == during
}

test "the pattern follows the pointer when the garden is zoomed in" {
  tab = open_design(Design { ..circle(), angle: 0 })
  tab.click("Zoom in")
  wait(1s)
  hold_and_pull(tab, point(1500, 1500), point(40, -20))
  tab.pointer_up()
  shift = saved_design(tab).shift
  expect (shift.along - 40).abs() <= 3 and (shift.across + 20).abs() <= 3
}

test "Escape abandons a drag, and moving on afterward does nothing" {
  tab = open_design(circle())
  hold_and_pull(tab, right_handle, point(300, 0))
  expect dimensions(tab)[0] != "3.00 m"
  expect tab.is_visible("Let go, and the pattern will be tried in 180 positions.")
  tab.press("delete")
  tab.press("escape")
  tab.point_at(garden, 50, 200)
  tab.pointer_up()
  expect dimensions(tab) == ["3.00 m", "3.00 m"] and tab.is_disabled("Undo")
}

test "Undo during a drag only abandons it, and the next Undo takes back the change before" {
  tab = open_tab("/")
  tab.click("Circle")
  wait(1s)
  hold_and_pull(tab, right_handle, point(300, 0))
  expect figures(tab)[1] != "351"
  tab.press("ctrl+z")
  expect figures(tab)[1] == "351" and dimensions(tab) == ["3.00 m", "3.00 m"]
  tab.point_at(garden, 3200, 1700)
  expect figures(tab)[1] == "351"
  tab.pointer_up()
  expect figures(tab)[1] == "351" and saved_design(tab) == circle()
  tab.press("ctrl+z")
  expect figures(tab)[1] == "578" and saved_design(tab) == kidney()
}

test "an interrupted touch leaves the patio as it was, and a second finger is ignored" {
  tab = open_design(circle())
  tab.finger_down(garden, 3000, 1500)
  tab.finger_move(garden, 3300, 1500)
  pulled = dimensions(tab)
  expect pulled[0] != "3.00 m"
  tab.finger_down(garden, 0, 1500, finger: 2)
  tab.finger_move(garden, -200, 1500, finger: 2)
  expect dimensions(tab) == pulled
  tab.cancel_touch()
  expect dimensions(tab) == ["3.00 m", "3.00 m"] and tab.is_disabled("Undo")
}

test "a bend that's too tight is refused in words, and the edge stops short of it" {
  tab = open_design(circle())
  hold_and_pull(tab, right_handle, point(-2600, 0))
  expect tab.count(css(".refused")) == 1 and tab.count(css(".hint.is-refusal")) == 1
  tab.pointer_up()
  expect tab.count(css(".refused")) == 0
  expect 500 < saved_design(tab).outline.handles[2].x < 2500
}

test "pulling a + adds a point there, in one step" {
  tab = open_design(circle())
  start = circle().outline.midpoints()[1]
  hold_and_pull(tab, start, point(100, -100))
  tab.pointer_up()
  added = Spot.near(start + point(100, -100))
  expect is_near(saved_design(tab).outline.handles[2], added.x, added.y)
  expect tab.count(css(".handle")) == 5
  tab.click("Undo")
  expect saved_design(tab) == circle()
}

test "the keys move, add and remove points" {
  tab = open_design(circle())
  tab.press_in("Point 3", "right")
  tab.press("shift+down")
  expect saved_design(tab).outline.handles[2] == Spot { x: 3050, y: 1510 }
  tab.press_in("Add a point after point 4", "enter")
  expect tab.is_focused("Point 5")
  tab.press("delete")
  expect tab.count(css(".handle")) == 4
  tab.press("ctrl+z")
  expect tab.count(css(".handle")) == 5
}

test "Space on a + adds a point, the keys undo and redo that, and a reload keeps just the point" {
  tab = open_tab("/")
  tab.press_in("Add a point after point 1", "space")
  expect tab.count(css(".handle")) == 8 and tab.is_focused("Point 2")
  expect figures(tab) == ["11.7 m²", "578", "219", "22"]
  for redo in ["ctrl+y", "ctrl+shift+z"] {
    tab.press("ctrl+z")
    expect tab.count(css(".handle")) == 7
    tab.press(redo)
    expect tab.count(css(".handle")) == 8
  }

  tab.reload()
  expect tab.count(css(".handle")) == 8 and tab.is_disabled("Undo")
}

test "Delete on the wall's knob doesn't take a point from the edge" {
  tab = open_design(Design { ..circle(), wall: 500 })
  tab.focus("Point 2")
  tab.press_in("Move the wall", "delete")
  expect tab.count(css(".handle")) == 4
}

test "Delete removes the point that has the focus, and nothing if it's anywhere else" {
  tab = open_design(kidney())
  key = each("delete", "backspace")
  for other in ["Slide the pattern", "Add a point after point 1", "Zoom in", "Show cuts"] {
    tab.focus("Point 3")
    tab.press_in(other, key)
    expect tab.count(css(".handle")) == 7
  }

  tab.focus("Point 3")
  for _ in 0..2 {
    tab.press(key)
    expect saved_design(tab).outline == kidney().outline.without_handle(2)
    tab.press("ctrl+z")
    expect tab.is_focused("Point 3")
  }
}

test "a point that's pulled out of a + has the focus, and a held Delete removes only that one" {
  tab = open_design(circle())
  hold_and_pull(tab, circle().outline.midpoints()[1], point(100, -100))
  tab.pointer_up()
  expect tab.is_focused("Point 3")
  tab.key_down("delete")
  tab.key_repeat("delete")
  tab.key_up("delete")
  expect saved_design(tab) == circle()
}

test "the last three points can't be removed" {
  tab = open_design(circle())
  expect not tab.is_visible("Remove point")
  for _ in 0..2 {
    tab.focus("Point 2")
    tab.click("Remove point")
    tab.focus("Show cuts")
  }

  expect tab.count(css(".handle")) == 3
  expect tab.is_visible("An edge needs at least 3 points.")
}

test "the keys move the wall and the pattern" {
  tab = open_design(Design { ..circle(), wall: 500, angle: 0 })
  tab.press_in("Move the wall", "down")
  tab.press_in("Slide the pattern", "left")
  expect saved_design(tab) == Design { ..circle(), wall: 550, angle: 0, shift: Shift { along: -5 } }
}

test "the view stands still during a drag, and then takes in a patio that has outgrown it" {
  tab = open_design(circle())
  before = tab.attribute(garden, "viewBox")
  hold_and_pull(tab, right_handle, point(500, 0))
  wait(1s)
  expect tab.attribute(garden, "viewBox") == before
  tab.pointer_up()
  wait(1s)
  expect tab.attribute(garden, "viewBox") != before
}

test "Undo can't wipe out what another tab has done" {
  tab = open_design(circle())
  tab.press_in("Point 3", "right")
  other = open_tab("/")
  other.press_in("Point 1", "left")
  expect dimensions(tab)[0] == "3.10 m" and tab.is_disabled("Undo")
}

test "a bend that's behind the wall is owned up to, whether it's typed, pulled or nudged" {
  tab = open_design(Design { ..kidney(), wall: 1200 })
  for way in ["typed", "nudged", "pulled"] {
    wait(10s)
    expect not tab.screen().contains("behind the wall")
    match way {
      "typed" => enter(tab, "Width (m)", "3")
      "nudged" => for _ in 0..20 { tab.press_in("Point 4", "left") }
      else => hold_and_pull(tab, point(1150, 150), point(1200, 0))
    }

    expect tab.screen()
      .contains("The least radius is 400 mm. The outline behind the wall counts too.")
  }
}
