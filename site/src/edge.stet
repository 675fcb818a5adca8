// Choosing, adding and removing the handles of the patio's edge.
import widgets/toasts
import ./rules/design { Design }
import ./rules/outline { Flaw }
import ./session
import ./words

// The handle that was last touched, which is the one that "Remove point" takes away.
var touched: Size? = none

pub live chosen = if @touched is some(position) and position < session.design.outline.handles.size {
  @touched
} else {
  none
}

pub fn choose(position: Size) { @touched = position }

// Another design has other handles, so a choice has to be dropped when the design is replaced.
pub fn choose_nothing() { @touched = none }

pub fn refuse(flaw: Flaw) {
  toasts.show(words.explain(flaw, session.design.wall), kind: :warning)
}

// If the edge can't take another handle there, this says why, and is none.
pub fn with_handle_after(position: Size) -> Design? {
  outline = session.design.outline.with_handle_after(position) catch flaw {
    refuse(flaw)
    return none
  }

  Design { ..session.design, outline }
}

pub fn add_handle_after(position: Size) {
  design = with_handle_after(position) else return
  session.change(job => job.design = design)
  choose(position + 1)
  focus_chosen()
}

pub fn remove_handle(position: Size) {
  if session.drag is not none { return }
  outline = session.design.outline.without_handle(position) catch flaw { return refuse(flaw) }
  session.change(job => job.design.outline = outline)
  choose_nothing()
}

pub fn focus_chosen() {
  if @chosen is some(position) { Window.focus("handle-{position}") }
}
