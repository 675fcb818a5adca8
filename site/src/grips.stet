// The things on the drawing that can be pulled, with a pointer or with the arrow keys.
import ./camera
import ./edge
import ./fingers
import ./keys
import ./rules/drag { Grip }
import ./rules/geometry { Point, point }
import ./session

// The pointer that began the drag, and where it was in the garden then. For as long as it may be a
// tap, `tapped` is the pixel that it landed on.
data Holder { id: Int, start: Point, tapped: Point? }

var holder: Holder? = none

fn press(event: PointerEvent, grip: Grip) {
  // The garden pans at any press that reaches it.
  event.stop_propagation()
  if event.button != 0 or session.drag is not none { return }
  start = camera.locate(event) else return
  tapped = if fingers.is_finger(event) { fingers.pixel_of(event) } else { none }
  @holder = Holder { id: event.id, start, tapped }
  if grip is not :adder(_) {
    if grip is :handle(position) { edge.choose(position) } else { edge.choose_nothing() }
  }

  session.grab(grip, session.design)
  if tapped is none { start_to_pull() }
}

// The press is no tap, so a + that it holds becomes a handle.
fn start_to_pull() {
  some(:adder(position)) = session.drag?.grip else return
  design = edge.with_handle_after(position) else {
    @holder = none
    return session.abandon_drag()
  }

  edge.choose(position + 1)
  session.grab(:handle(position + 1), design)
}

fn follow(event: PointerEvent) {
  Holder { id, start, tapped } = @holder else return
  if id != event.id { return }
  if tapped is some(pixel) {
    if not fingers.has_strayed(event, pixel) { return }
    @holder = Holder { id, start, tapped: none }
    start_to_pull()
  }

  if camera.locate(event) is some(place) { session.pull(place - start) }
}

fn release(event: PointerEvent, is_cancelled: Bool) {
  Holder { id, tapped, .. } = @holder else return
  if id != event.id { return }
  @holder = none
  if is_cancelled { return session.abandon_drag() }
  if tapped is some(pixel) and session.drag?.grip is some(:adder(_)) {
    session.abandon_drag()
    return fingers.tap_beneath(".adder", id, pixel)
  }

  session.let_go()

  // A handle that was pulled out of a + takes the keys from here on.
  edge.focus_chosen()
}

// `size` is a handle's radius, in the garden's millimetres.
pub view Grips(size: F64) {
  live bounds = session.plan.bounds()

  <g
    class="grips"
    class.dragging={session.drag is not none}
    on.pointermove={follow(event)}
    on.pointerup={release(event, false)}
    on.pointercancel={release(event, true)}
  >
    if session.design.wall is some(level) {
      <Knob
        grip={:wall}
        place={point(camera.frame.left + 5.0 * camera.unit, F64(level))}
        size={size * 1.4}
        aria-label="Move the wall"
      >
        <path d="M0-6V6M-3-3 0-6 3-3M-3 3 0 6 3 3"/>
      </Knob>
    }
    pull = if session.drag is some(drag) and drag.grip == :pattern {
      drag.pull
    } else {
      point(0, 0)
    }
    <Knob
      grip={:pattern}
      place={@bounds.middle() + pull}
      size={size * 1.7}
      aria-label="Slide the pattern"
      data-tip="Drag to slide the pattern"
    >
      <path d="M0-6V6M-6 0H6M-2-4 0-6 2-4M-2 4 0 6 2 4M-4-2-6 0-4 2M4-2 6 0 4 2"/>
    </Knob>

    // The edge's handles come last, so that nothing can cover one.
    for position, place in session.design.outline.midpoints() key position {
      <Adder position={position} place={place} size={size}/>
    }
    for position, spot in session.design.outline.handles key position {
      <Knob
        grip={:handle(position)}
        place={spot.point()}
        size={size}
        id="handle-{position}"
        class="handle"
        class.chosen={edge.chosen == position}
        aria-label="Point {position + 1}"
        on.focus={edge.choose(position)}
      />
    }
  </g>
}

// What's on a knob is drawn as if its radius were 10.
view Knob(grip: Grip, place: Point, size: F64, children: view() = view() {}, ...g) {
  <g
    class="knob"
    role="button"
    tabindex="0"
    transform="translate({place.x} {place.y}) scale({size / 10.0})"
    on.pointerdown={press(event, grip)}
    on.pointermove={}
    on.keydown={keys.press(event, grip)}
    ...
  >
    <circle class="reach" r="10"/>
    <circle r="10"/>
    children()
  </g>
}

// Pulling on the curve between two handles makes a new handle there.
view Adder(position: Size, place: Point, size: F64) {
  <g
    class="knob adder"
    role="button"
    tabindex="0"
    aria-label="Add a point after point {position + 1}"
    transform="translate({place.x} {place.y}) scale({size / 14.0})"
    on.pointerdown={
      // A tap would give the + the focus.
      if fingers.is_finger(event) { event.prevent_default() }
      press(event, :adder(position))
    }
    on.pointermove={}
    on.keydown.enter={edge.add_handle_after(position)}
    on.keydown.space.prevent={edge.add_handle_after(position)}
  >
    <circle class="reach" r="10"/>
    <circle r="10"/>
    <path d="M0-5V5M-5 0H5"/>
  </g>
}
