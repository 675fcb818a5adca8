// Which part of the garden is in view.
import page
import ./rules/geometry { Bounds, Point, point }
import ./session

// This is none until the view has first had to move.
var moved_to: Bounds? = none

live subject = with_wall(session.design.outline.bounds(), session.design.wall)

// The view stands still during a drag, or the patio would slip from under the pointer.
pub live frame = @moved_to else framing(@subject)

// A hundredth of the view's size, for marks that should look the same on any patio.
pub live unit = max(@frame.width(), @frame.height()) / 100.0

// The wall is kept in view too, so that it can always be reached.
fn with_wall(patio: Bounds, wall: Int?) -> Bounds {
  level = wall else return patio
  Bounds.of(patio.corners() + [point(patio.left, F64(level))])
}

fn framing(subject: Bounds, margin: F64 = 0.14) -> Bounds {
  subject.grown(margin * max(subject.width(), subject.height()))
}

// A view that still suits the patio is kept, so that it doesn't shift after every small change.
fn suits(frame: Bounds, subject: Bounds) -> Bool {
  frame.holds(framing(subject, margin: 0.09)) and framing(subject, margin: 0.3).holds(frame)
}

task follow_the_patio {
  run while session.drag is none
  restart on @subject

  start = @frame
  @moved_to = start
  if suits(start, @subject) { return }

  began = await Window.next_frame()
  loop {
    left = 1.0 - min((await Window.next_frame() - began) / 250.0, 1.0)
    @moved_to = framing(@subject).mix(start, left * left)
    if left == 0.0 { return }
  }
}

// Where the pointer is in the garden. The frame is centred in the drawing, as large as will fit.
pub fn locate(event: PointerEvent) -> Point? {
  box = try page.rect("#garden")
  pixels_a_millimetre = min(box.width / @frame.width(), box.height / @frame.height())
  if pixels_a_millimetre <= 0.0 { return none }
  middle = point(box.x + box.width / 2.0, box.y + box.height / 2.0)
  @frame.middle() + (point(event.client_x, event.client_y) - middle) / pixels_a_millimetre
}
