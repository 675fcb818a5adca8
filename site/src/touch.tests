// The garden under a finger, on a phone.
import math { tau }
import random
import test_tabs { BoundingBox, BrowserTab, css, open_blank_tab, wait }
import ./helpers { figures, load_design, saved_design }
import ./rules/design { Design }
import ./rules/geometry { Point, distance, heading, point }
import ./rules/outline { Outline, Spot }
import ./rules/patios { circle, kidney }
import ./rules/piece { Format }

with test_tabs

const first_figures: List<Text> = ["11.8 m²", "578", "222", "24"]

fn open_phone(width: Int, height: Int) -> BrowserTab {
  tab = open_blank_tab()
  tab.add_touch_screen()
  tab.resize(width, height)
  tab.visit("/")
  tab.set_frame_rate(4)
  tab
}

fn middle(box: BoundingBox) -> Point { point(box.x + box.width / 2.0, box.y + box.height / 2.0) }

// Touches the screen at a pixel, whatever is there, and slides by `slip` before lifting.
fn touch(tab: BrowserTab, at: Point, slip: Point = Point.zero()) {
  tab.finger_down(css("html"), at.x, at.y)
  if slip != Point.zero() { tab.finger_move(css("html"), at.x + slip.x, at.y + slip.y) }
  tab.finger_up()
}

fn touch_on(tab: BrowserTab, target: Str, slip: Point = Point.zero()) {
  touch(tab, middle(tab.bounding_box(target)), slip)
}

fn chosen(tab: BrowserTab) -> Text? {
  if tab.count(css(".chosen")) == 0 { none } else { tab.attribute(css(".chosen"), "aria-label") }
}

test "a tap on a point only chooses it, and Remove point then removes it" {
  set_time_limit(3m)
  (width, height) = each((360, 640), (375, 667), (390, 664), (390, 750))
  tab = open_phone(width, height)
  for number in [1, 2, 3, 4, 5, 6, 7, 4] {
    touch_on(tab, "Point {number}")
    expect chosen(tab) == "Point {number}" and figures(tab) == first_figures
  }

  tab.tap("Remove point")
  expect tab.count(css(".handle")) == 6 and figures(tab)[..2] == ["10.8 m²", "527"]
}

test "a point can be dragged after another has been" {
  set_time_limit(2m)
  tab = open_phone(375, 667)
  touch_on(tab, "Point 1", point(12, 0))
  wait(1s)
  touch_on(tab, "Point 4", point(0, 14))
  (before, after) = (kidney().outline.handles, saved_design(tab).outline.handles)
  expect after.size == 7 and after[0].x > before[0].x + 100 and after[3].y > before[3].y + 100
}

// Zooming can bring a point to any part of the frame, so none of it may be covered. The key wraps
// at different widths, depending on what's in it.
test "on any screen, Remove point is clear of the garden, and doesn't move it" {
  set_time_limit(5m)
  tab = open_phone(320, 568)
  tab.click(each("Off", "Slivers", "Show cuts"))
  for width in 320..=1500 by 40 {
    tab.resize(width, if width % 80 == 0 { 667 } else { 375 })
    before = garden_in_panel(tab)
    tab.focus("Point 4")
    expect not tab.bounding_box("Remove point").overlaps(tab.bounding_box(css(".zoomable-frame")))
    expect garden_in_panel(tab) == before
    tab.press_in("Show cuts", "escape")
    expect not tab.is_visible("Remove point") and garden_in_panel(tab) == before
  }
}

// Where the garden's drawing is in its panel, which scrolling doesn't change.
fn garden_in_panel(tab: BrowserTab) -> BoundingBox {
  (box, panel) = (tab.bounding_box(css("#garden")), tab.bounding_box(css(".garden")))
  BoundingBox { ..box, x: box.x - panel.x, y: box.y - panel.y }
}

fn middles(tab: BrowserTab, selector: Str) -> List<Point> {
  tab.bounding_boxes(css(selector)).map(box => middle(box))
}

// Two taps in a row would zoom.
fn pause() { wait(600ms) }

test "taps on slivers and on each +, and touches that slip, leave the patio as it was" {
  set_time_limit(3m)
  tab = open_phone(390, 800)
  for spot in middles(tab, ".sliver-ring") + middles(tab, ".adder") {
    touch(tab, spot)
    pause()
  }

  for target in ["Point 5", "Slide the pattern"] { touch_on(tab, target, point(3, 0)) }
  expect tab.count(css(".handle")) == 7 and figures(tab) == first_figures
  expect tab.is_disabled("Undo")
}

test "a + makes a point when it's dragged, or clicked with a mouse" {
  set_time_limit(2m)
  tab = open_phone(390, 800)
  adder = "Add a point after point 6"
  if each(false, true) { touch_on(tab, adder, point(0, 20)) } else { tab.click(adder) }
  expect tab.count(css(".handle")) == 8 and chosen(tab) == "Point 7"
}

fn any_way(edit dice: random.Rng, length: F64) -> Point { heading(tau * dice.float()) * length }

// The taps land on and around everything that can be pulled, with a point chosen or not.
test "no tap in the garden changes the job, wherever it lands and whichever way it slips" {
  set_time_limit(5m)
  (width, height, seed) = each((375, 667, 1), (800, 1000, 2))
  design = Design { ..kidney(), wall: 400, format: Format { length: 300, width: 200 } }
  tab = open_phone(width, height)
  load_design(tab, design)
  var dice = random.new(seed)
  for knob in middles(tab, ".knob") {
    for slip in [0.0, 8.0 * dice.float(), 8.0] {
      miss = 14.0 * dice.float()
      at = knob + any_way(edit dice, miss)
      touch(tab, at, any_way(edit dice, slip))
      pause()
      expect saved_design(tab) == design and tab.is_disabled("Undo")
    }
  }
}

// A browser gives a fingertip that just misses a button to that button.
test "a tap at the garden's edge doesn't press the button that's beyond it" {
  set_time_limit(3m)
  button = each("Remove point", "Undo")
  tab = open_phone(375, 667)
  tab.press_in("Point 4", "down")
  tab.click("Zoom in")
  wait(1s)
  design = saved_design(tab)
  (frame, box) = (tab.bounding_box(css(".zoomable-frame")), tab.bounding_box(button))
  for inset in [1.0, 2.0] {
    y = if box.y < frame.y { frame.y + inset } else { frame.y + frame.height - inset }
    for share in [0.1, 0.3, 0.5, 0.7, 0.9] {
      touch(tab, point(box.x + share * box.width, y))
      pause()
      expect saved_design(tab) == design
    }
  }

  tab.tap(button)
  expect saved_design(tab) != design
}

test "a tap just inside the garden doesn't press Redo, and one on Redo does" {
  set_time_limit(2m)
  tab = open_phone(375, 667)
  for button in ["Circle", "Undo"] { tab.click(button) }
  tab.scroll_by("Print", 0.0, -1000.0)
  wait(1s)
  frame = tab.bounding_box(css(".zoomable-frame"))
  touch(tab, point(middle(tab.bounding_box("Redo")).x, frame.y + 1.0))
  expect saved_design(tab) == kidney()
  pause()
  tab.tap("Redo")
  expect saved_design(tab) == circle()
}

test "a tap on a point hands in an entry that's half typed" {
  set_time_limit(2m)
  tab = open_phone(1180, 820)
  tab.type("Sliver under (mm)", "20")
  touch_on(tab, "Point 5")
  expect chosen(tab) == "Point 5" and figures(tab) == ["11.8 m²", "578", "222", "16"]
}

test "a tap on a + shows the piece that's under it" {
  set_time_limit(3m)
  tab = open_phone(390, 800)
  (adders, handles) = (middles(tab, ".adder"), middles(tab, ".handle"))
  rings = middles(tab, ".sliver-ring").filter(ring => {
    adders.any(it => distance(it, ring) < 17.0) and handles.all(it => distance(it, ring) > 18.0)
  })

  expect rings.size >= 3
  for ring in rings {
    touch(tab, ring, point(0, 5))
    expect tab.has_text(css(".inspector p"), "It's a sliver")
    tab.tap("Close")
    pause()
  }
}

// The circle's first + is an eighth of the way round from its first paver, and each takes 3.95°.
test "on a +, a tap keeps the chosen point, and a double tap zooms, as they do beside it" {
  set_time_limit(2m)
  tab = open_phone(390, 800)
  load_design(tab, circle())
  touch_on(tab, "Point 3")
  spot = middles(tab, ".adder")[0] + point(1, 1)
  touch(tab, spot)
  expect tab.texts(css(".inspector h2")) == ["Piece B12"] and chosen(tab) == "Point 3"
  expect tab.is_disabled("Zoom out") and tab.is_focused(css(".zoomable-frame"))
  touch(tab, spot)
  expect tab.is_enabled("Zoom out") and saved_design(tab) == circle()
}

test "a touch that goes over 8 pixels is a drag, even if it comes back" {
  set_time_limit(2m)
  tab = open_phone(390, 800)
  start = middle(tab.bounding_box("Point 5"))
  tab.finger_down(css("html"), start.x, start.y)
  tab.finger_move(css("html"), start.x + 9.0, start.y)
  tab.finger_move(css("html"), start.x + 3.0, start.y)
  tab.finger_up()
  expect figures(tab)[1] == "583" and tab.is_enabled("Undo")
}

test "a second finger, or a change, while a + is being touched adds no point" {
  set_time_limit(2m)
  tab = open_phone(390, 800)
  (start, other) = (middles(tab, ".adder")[6], middle(tab.bounding_box("Point 5")))
  tab.finger_down(css("html"), start.x, start.y)
  tab.finger_down(css("html"), other.x, other.y, finger: 2)
  tab.finger_move(css("html"), other.x - 20.0, other.y, finger: 2)
  tab.finger_up(finger: 2)
  expect tab.count(css(".handle")) == 7 and figures(tab) == first_figures
  tab.press_in("Circle", "enter")
  tab.finger_move(css("#garden"), 1500, 1500)
  tab.finger_up()
  expect saved_design(tab) == circle()
}

test "a + that can't make a point says so when it's dragged, but not when it's tapped" {
  set_time_limit(2m)
  handles = List.filled_by(24, i => Spot.near(heading(tau * F64(i) / 24.0) * 2000.0))
  tab = open_phone(800, 1000)
  load_design(tab, Design { outline: Outline(handles) })
  (adder, refusal) = ("Add a point after point 6", "An edge can have 24 points at most.")
  touch_on(tab, adder)
  expect not tab.is_visible(refusal)
  touch_on(tab, adder, point(0, 20))
  expect tab.is_visible(refusal) and tab.is_disabled("Undo")
}
