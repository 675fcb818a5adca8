// The knobs on the drawing. What a pointer does to one is in press.stet, and a key in keys.stet.
import ./camera
import ./edge
import ./keys
import ./press { Target }
import ./rules/geometry { Point, point }
import ./session

// `size` is a handle's radius, in the garden's millimetres.
pub view Grips(size: F64) {
  live bounds = session.plan.bounds()

  <g
    class="grips"
    class.dragging={session.drag is not none}
    on.pointermove={press.move(event)}
    on.pointerup={press.lift(event)}
    on.pointercancel={press.cancel(event)}
  >
    if session.design.wall is some(level) {
      <Knob
        target={:grip(:wall)}
        place={point(camera.frame.left + 5.0 * camera.unit, F64(level))}
        size={size * 1.4}
        aria-label="Move the wall"
      >
        <path d="M0-6V6M-3-3 0-6 3-3M-3 3 0 6 3 3"/>
      </Knob>
    }
    <Knob
      target={:grip(:pattern)}
      place={@bounds.middle() + (session.drag?.slide else point(0, 0))}
      size={size * 1.7}
      aria-label="Slide the pattern"
      data-tip="Drag to slide the pattern"
    >
      <path d="M0-6V6M-6 0H6M-2-4 0-6 2-4M-2 4 0 6 2 4M-4-2-6 0-4 2M4-2 6 0 4 2"/>
    </Knob>
    for position, place in session.design.outline.midpoints() key position {
      <Knob
        target={:adder(position)}
        place={place}
        size={size / 1.4}
        class="adder"
        aria-label="Add a point after point {position + 1}"
        on.keydown.enter={edge.add_handle_after(position)}
        on.keydown.space.prevent={edge.add_handle_after(position)}
      >
        <path d="M0-5V5M-5 0H5"/>
      </Knob>
    }

    // The edge's handles come last, so that nothing can cover one.
    for position, spot in session.design.outline.handles key position {
      <Knob
        target={:grip(:handle(position))}
        place={spot.point()}
        size={size}
        id="handle-{position}"
        class="handle"
        class.chosen={edge.chosen == position}
        aria-label="Point {position + 1}"
        on.focus={edge.choose(position)}
      />
    }
  </g>
}

// What's on a knob is drawn as if its radius were 10.
//
// Only an element with both on.pointerdown and on.pointermove goes on hearing a pointer that has
// left it. So the knob has an empty one, and the moves bubble up to Grips.
view Knob(target: Target, place: Point, size: F64, children: view() = view() {}, ...g) {
  <g
    class="knob"
    role="button"
    tabindex="0"
    transform="translate({place.x} {place.y}) scale({size / 10.0})"
    on.pointerdown={press.land(event, target)}
    on.pointermove={}
    on.keydown={if target is :grip(grip) { keys.press(event, grip) }}
    ...
  >
    <circle class="reach" r="10"/>
    <circle r="10"/>
    children()
  </g>
}
