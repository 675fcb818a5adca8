// What the keys do to the grip that has the focus.
import ./edge
import ./rules/drag { Grip }
import ./rules/geometry { point }
import ./session

pub fn press(event: KeyEvent, grip: Grip) {
  if event.key is not "Delete" | "Backspace" { return nudge(event, grip) }

  // The focus passes to the next handle, which a key that's held down mustn't remove as well.
  if grip is :handle(position) and not event.repeat { edge.remove_handle(position) }
}

fn nudge(event: KeyEvent, grip: Grip) {
  way = match event.key {
    "ArrowLeft" => point(-1, 0)
    "ArrowRight" => point(1, 0)
    "ArrowUp" => point(0, -1)
    "ArrowDown" => point(0, 1)
    else => return
  }

  event.prevent_default()
  event.stop_propagation()
  if session.drag is not none { return }
  step = if grip == :pattern { 5.0 } else { 50.0 }
  session.grab(session.design)
  session.pull(grip, way * if event.shift { step / 5.0 } else { step })
  if session.drag?.refusal is some(refusal) { edge.refuse(refusal.flaw) }
  session.let_go()
}
