// The job on the counter, which is saved in the browser, and all that follows from it.
import json { Json }
import storage
import extra/undo
import widgets/toasts
import ./rules/cutting
import ./rules/design { Design }
import ./rules/drag { Drag, Grip }
import ./rules/geometry { Point }
import ./rules/order { Supplies }
import ./rules/plan { Plan }
import ./rules/shapes { Shape }

pub data Job { design: Design, supplies: Supplies = Supplies {} }
pub Job is Json

const first_job = Job { design: Design { outline: Shape.kidney.outline() } }

live saved = storage.slot("job", first_job, on.outside_change: forget_this_tab())
var history = undo.History<Job>.new()

// A drag is shown as it goes, but isn't part of the job until it's let go.
pub var drag: Drag? = none

pub live design = @drag?.design else @saved.value.design
pub live supplies = @saved.value.supplies
pub live plan = Plan(@design)
pub live sawn_pavers = cutting.cutting_list(@plan)
pub live cut_backs = cutting.named_cut_backs(@plan)
pub live can_undo = @history.can_undo()
pub live can_redo = @history.can_redo()

// The notice goes when this task stops. A tab that holds a job has lost nothing, even if the saved
// text is spoilt under it, or its change can't be saved.
task own_up_to_a_lost_job {
  run while @saved.is_unreadable and @saved.found is none

  notice = "The saved job couldn't be read, so this is a new one."
  _ = await toasts.show_with_button(notice, "OK", kind: :warning, duration: 0s)
}

// Another tab has changed the job, and neither Undo nor a drag from before may wipe that out.
fn forget_this_tab() {
  @history.clear()
  @drag = none
}

// Every change comes through here, as one step for Undo.
pub fn change(make_change: fn(edit Job)) {
  @drag = none
  var job = copy @saved.value
  make_change(edit job)
  if job == @saved.value { return }
  @history.record(@saved.value)
  @saved.set(job)
}

// Undo during a drag just lets go of it.
pub fn undo() {
  if @drag.take() is not none { return }
  var job = copy @saved.value
  if @history.undo(edit job) { @saved.set(job) }
}

pub fn redo() {
  @drag = none
  var job = copy @saved.value
  if @history.redo(edit job) { @saved.set(job) }
}

// `from` is the job's design, or that with a new handle to hold.
pub fn grab(from: Design) { @drag = Drag(from) }

pub fn pull(grip: Grip, offset: Point) {
  if edit @drag is some(drag) { drag.move(grip, offset) }
}

pub fn let_go() {
  dragged = @drag?.design else return
  change(job => job.design = dragged)
}

pub fn abandon_drag() { @drag = none }
