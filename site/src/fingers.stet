// What a finger needs that a mouse doesn't, since it slips and has no sharp point.
import browser
import page
import ./rules/geometry { Point, distance, point }

// In screen pixels. The hundredth allows for the browser's rounding.
const tap_slack = 8.01

// A pen slips as a finger does.
pub fn is_finger(event: PointerEvent) -> Bool { event.touch or event.pen }

pub fn pixel_of(event: PointerEvent) -> Point { point(event.client_x, event.client_y) }

// Whether a touch that began at this pixel has gone too far to be a tap.
pub fn has_strayed(event: PointerEvent, start: Point) -> Bool {
  distance(start, pixel_of(event)) > tap_slack
}

// Gives a tap to whatever it would have landed on, but for the elements that `skipped` selects.
pub action tap_beneath(skipped: Text, pointer: Int, pixel: Point) {
  queue if running

  beneath = document.elements_from_point(pixel.x, pixel.y)
      .first_where(element => element.closest(skipped) is none)
    else return
  if beneath.closest("[tabindex]") is some(control) { control.focus(prevent_scroll: true) }
  for step in ["pointerdown", "pointerup", "click"] {
    _ = await beneath.dispatch_event(
      browser.PointerEvent(
        step,
        pointer_id: pointer,
        pointer_type: "touch",
        client_x: pixel.x,
        client_y: pixel.y,
        bubbles: true,
      )
    )
  }
}

var pressed_the_garden = false

pub fn note_press(event: PointerEvent) {
  @pressed_the_garden = is_finger(event) and is_in_garden(pixel_of(event))
}

fn is_in_garden(pixel: Point) -> Bool {
  box = page.rect(".garden .zoomable-frame") else return false
  box.x <= pixel.x < box.x + box.width and box.y <= pixel.y < box.y + box.height
}

// A browser gives a touch that just misses a button to that button, even from inside the garden. So
// a button that borders on it and changes the job has to ask this. A key's click has no count.
pub fn is_meant(click: PointerEvent) -> Bool { click.click_count == 0 or not @pressed_the_garden }
