// The things on the drawing that can be pulled, with a pointer or with the arrow keys.
import widgets/toasts
import ./camera
import ./fingers
import ./rules/design { Design }
import ./rules/drag { Grip }
import ./rules/geometry { Point, point }
import ./rules/outline { Flaw }
import ./session
import ./words

// The pointer that began the drag, and where it was in the garden then. For as long as it may be a
// tap, `tapped` is the pixel that it landed on.
data Holder { id: Int, start: Point, tapped: Point? }

var holder: Holder? = none

// The handle that was last touched, which is the one that "Remove point" takes away.
var touched: Size? = none

pub live chosen = if @touched is some(position) and position < session.design.outline.handles.size {
  @touched
} else {
  none
}

// Another design has other handles, so what was chosen in this one means nothing there.
pub fn choose_nothing() { @touched = none }

fn press(event: PointerEvent, grip: Grip) {
  // The garden pans at any press that reaches it.
  event.stop_propagation()
  if event.button != 0 or session.drag is not none { return }
  start = camera.locate(event) else return
  tapped = if fingers.is_finger(event) { fingers.pixel_of(event) } else { none }
  @holder = Holder { id: event.id, start, tapped }
  if grip is not :adder(_) {
    @touched = if grip is :handle(position) { position } else { none }
  }

  session.grab(grip, session.design)
  if tapped is none { start_to_pull() }
}

// The press is no tap, so a + that it holds becomes a handle.
fn start_to_pull() {
  some(:adder(position)) = session.drag?.grip else return
  design = with_handle_after(position) else {
    @holder = none
    return session.abandon_drag()
  }

  @touched = position + 1
  session.grab(:handle(position + 1), design)
}

fn follow(event: PointerEvent) {
  Holder { id, start, tapped } = @holder else return
  if id != event.id { return }
  if tapped is some(pixel) {
    if not fingers.has_strayed(event, pixel) { return }
    @holder = Holder { id, start, tapped: none }
    start_to_pull()
  }

  if camera.locate(event) is some(place) { session.pull(place - start) }
}

fn release(event: PointerEvent, is_cancelled: Bool) {
  Holder { id, tapped, .. } = @holder else return
  if id != event.id { return }
  @holder = none
  if is_cancelled { return session.abandon_drag() }
  if tapped is some(pixel) and session.drag?.grip is some(:adder(_)) {
    session.abandon_drag()
    return fingers.tap_beneath(".adder", id, pixel)
  }

  session.let_go()

  // A handle that was pulled out of a + takes the keys from here on.
  if @chosen is some(position) { Window.focus("handle-{position}") }
}

fn press_key(event: KeyEvent, grip: Grip) {
  if event.key is not "Delete" | "Backspace" { return nudge(event, grip) }

  // The focus passes to the next handle, which a key that's held down mustn't remove as well.
  if grip is :handle(position) and not event.repeat { remove_handle(position) }
}

fn nudge(event: KeyEvent, grip: Grip) {
  way = match event.key {
    "ArrowLeft" => point(-1, 0)
    "ArrowRight" => point(1, 0)
    "ArrowUp" => point(0, -1)
    "ArrowDown" => point(0, 1)
    else => return
  }

  event.prevent_default()
  event.stop_propagation()
  if session.drag is not none { return }
  step = if grip == :pattern { 5.0 } else { 50.0 }
  session.grab(grip, session.design)
  session.pull(way * if event.shift { step / 5.0 } else { step })
  if session.drag?.refusal is some(refusal) { refuse(refusal.flaw) }
  session.let_go()
}

pub fn refuse(flaw: Flaw) {
  toasts.show(words.explain(flaw, session.design.wall), kind: :warning)
}

fn with_handle_after(position: Size) -> Design? {
  outline = session.design.outline.with_handle_after(position) catch flaw {
    refuse(flaw)
    return none
  }

  Design { ..session.design, outline }
}

fn add_handle_after(position: Size) {
  design = with_handle_after(position) else return
  session.change(job => job.design = design)
  @touched = position + 1
  Window.focus("handle-{position + 1}")
}

pub fn remove_handle(position: Size) {
  if session.drag is not none { return }
  outline = session.design.outline.without_handle(position) catch flaw { return refuse(flaw) }
  session.change(job => job.design.outline = outline)
  @touched = none
}

// `size` is a handle's radius, in the garden's millimetres.
pub view Grips(size: F64) {
  live bounds = session.plan.bounds()

  <g
    class="grips"
    class.dragging={session.drag is not none}
    on.pointermove={follow(event)}
    on.pointerup={release(event, false)}
    on.pointercancel={release(event, true)}
  >
    if session.design.wall is some(level) {
      <Knob
        grip={:wall}
        place={point(camera.frame.left + 5.0 * camera.unit, F64(level))}
        size={size * 1.4}
        aria-label="Move the wall"
      >
        <path d="M0-6V6M-3-3 0-6 3-3M-3 3 0 6 3 3"/>
      </Knob>
    }
    pull = if session.drag is some(drag) and drag.grip == :pattern {
      drag.pull
    } else {
      point(0, 0)
    }
    <Knob
      grip={:pattern}
      place={@bounds.middle() + pull}
      size={size * 1.7}
      aria-label="Slide the pattern"
      data-tip="Drag to slide the pattern"
    >
      <path d="M0-6V6M-6 0H6M-2-4 0-6 2-4M-2 4 0 6 2 4M-4-2-6 0-4 2M4-2 6 0 4 2"/>
    </Knob>

    // The edge's handles come last, so that nothing can cover one.
    for position, place in session.design.outline.midpoints() key position {
      <Adder position={position} place={place} size={size}/>
    }
    for position, spot in session.design.outline.handles key position {
      <Knob
        grip={:handle(position)}
        place={spot.point()}
        size={size}
        id="handle-{position}"
        class="handle"
        class.chosen={@chosen == position}
        aria-label="Point {position + 1}"
        on.focus={@touched = position}
      />
    }
  </g>
}

// What's on a knob is drawn as if its radius were 10.
view Knob(grip: Grip, place: Point, size: F64, children: view() = view() {}, ...g) {
  <g
    class="knob"
    role="button"
    tabindex="0"
    transform="translate({place.x} {place.y}) scale({size / 10.0})"
    on.pointerdown={press(event, grip)}
    on.pointermove={}
    on.keydown={press_key(event, grip)}
    ...
  >
    <circle class="reach" r="10"/>
    <circle r="10"/>
    children()
  </g>
}

// Pulling on the curve between two handles makes a new handle there.
view Adder(position: Size, place: Point, size: F64) {
  <g
    class="knob adder"
    role="button"
    tabindex="0"
    aria-label="Add a point after point {position + 1}"
    transform="translate({place.x} {place.y}) scale({size / 14.0})"
    on.pointerdown={
      // A tap would give the + the focus.
      if fingers.is_finger(event) { event.prevent_default() }
      press(event, :adder(position))
    }
    on.pointermove={}
    on.keydown.enter={add_handle_after(position)}
    on.keydown.space.prevent={add_handle_after(position)}
  >
    <circle class="reach" r="10"/>
    <circle r="10"/>
    <path d="M0-5V5M-5 0H5"/>
  </g>
}
