// A press in the garden, from when it lands until it lifts.
//
// A mouse's press is a drag from the start. A finger slips, so its press is a tap until it has gone
// over 8 pixels, and only then a drag. A tap never changes the job.
import browser
import page
import ./camera
import ./edge
import ./rules/drag { Grip }
import ./rules/geometry { Point, distance, point }
import ./session

// What a knob stands for. An adder is the + after a handle, and gives a new handle when it's
// dragged.
pub type Target = grip(Grip) | adder(Size)

// A tap has the pixel that it landed on.
type Stage = tap(target: Target, pixel: Point) | drag(Grip)

// `start` is where it landed, in the garden's millimetres.
data Press { pointer: Int, start: Point, stage: Stage }

var held: Press? = none

// In screen pixels. The hundredth allows for the browser's rounding.
const tap_slack = 8.01

// A pen slips as a finger does.
fn is_finger(event: PointerEvent) -> Bool { event.touch or event.pen }

fn pixel_of(event: PointerEvent) -> Point { point(event.client_x, event.client_y) }

pub fn land(event: PointerEvent, target: Target) {
  // The garden pans at any press that reaches it.
  event.stop_propagation()

  // A tap would give a + the focus.
  if is_finger(event) and target is :adder(_) { event.prevent_default() }
  if event.button != 0 or session.drag is not none { return }
  start = camera.locate(event) else return
  match target {
    :grip(:handle(position)) => edge.choose(position)
    :grip(_) => edge.choose_nothing()
    :adder(_) => {}
  }

  // Even a tap holds the design, so that a second finger or a key can't change it meanwhile.
  session.grab(session.design)
  @held = Press { pointer: event.id, start, stage: :tap(target, pixel_of(event)) }
  if not is_finger(event) { turn_into_a_drag(target) }
}

pub fn move(event: PointerEvent) {
  Press { pointer, start, stage } = @held else return

  // Escape, Undo or any change abandons a drag while its pointer is still down.
  if pointer != event.id or session.drag is none { return }
  if stage is :tap(target, pixel) and distance(pixel, pixel_of(event)) > tap_slack {
    turn_into_a_drag(target)
  }

  if @held?.stage is some(:drag(grip)) and camera.locate(event) is some(place) {
    session.pull(grip, place - start)
  }
}

pub fn lift(event: PointerEvent) {
  Press { pointer, stage, .. } = @held else return
  if pointer != event.id { return }
  @held = none
  if stage is :tap(:adder(_), pixel) and session.drag is not none {
    session.abandon_drag()
    return tap_beneath_the_adders(pointer, pixel)
  }

  session.let_go()

  // A handle that was pulled out of a + takes the keys from here on.
  edge.focus_chosen()
}

pub fn cancel(event: PointerEvent) {
  if @held?.pointer == event.id { abandon() }
}

fn abandon() {
  @held = none
  session.abandon_drag()
}

fn turn_into_a_drag(target: Target) {
  grip = match target {
    :grip(it) => it
    :adder(position) => {
      session.grab(edge.with_handle_after(position) else return abandon())
      edge.choose(position + 1)
      Grip.handle(position + 1)
    }
  }

  if edit @held is some(press) { press.stage = :drag(grip) }
}

// Gives a tap to whatever it would have landed on, if there were no + in the way.
action tap_beneath_the_adders(pointer: Int, pixel: Point) {
  queue if running

  beneath = document.elements_from_point(pixel.x, pixel.y)
      .first_where(element => element.closest(".adder") is none)
    else return
  if beneath.closest("[tabindex]") is some(control) { control.focus(prevent_scroll: true) }
  for step in ["pointerdown", "pointerup", "click"] {
    _ = await beneath.dispatch_event(
      browser.PointerEvent(
        step,
        pointer_id: pointer,
        pointer_type: "touch",
        client_x: pixel.x,
        client_y: pixel.y,
        bubbles: true,
      )
    )
  }
}

// A browser gives a tap that just misses a button to that button, even from inside the garden. So a
// button can't tell from its click alone where the finger was.
var was_finger_in_garden = false

// This goes round the whole page, to see where each press lands.
pub view Watched(children: view(), ...div) {
  <div
    on.pointerdown={@was_finger_in_garden = is_finger(event) and is_in_garden(pixel_of(event))}
    ...
  >
    children()
  </div>
}

fn is_in_garden(pixel: Point) -> Bool {
  box = page.rect(".garden .zoomable-frame") else return false
  box.x <= pixel.x < box.x + box.width and box.y <= pixel.y < box.y + box.height
}

// A button that changes the job, and is near enough to the garden to be given its taps. It ignores
// those. A click that comes from a key has no count.
pub view ButtonByTheGarden(children: view(), on.press, ...button) {
  <button on.click={if event.click_count == 0 or not @was_finger_in_garden { on.press() }} ...>
    children()
  </button>
}
