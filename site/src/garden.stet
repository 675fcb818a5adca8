// The patio in its garden.
import extra/zoomable { Zoomable }
import ./annotations { Dimensions, House, Key }
import ./camera
import ./edge
import ./grips { Grips }
import ./inspector { PieceStepper, Spotlight }
import ./paving { BorderMarks, Paving, Ties }
import ./press { ButtonByTheGarden }
import ./session
import ./svg
import ./words

pub view Garden() {
  var shows_cuts = true
  var zoom = zoomable.Zoom.new()

  <section class="garden" class.shows-cuts={@shows_cuts} aria-label="Garden">
    <Zoomable label="Patio" zoom={edit @zoom} fills={true} wheel_zooms={true}>
      <svg id="garden" viewBox={svg.view_box(camera.frame)}>
        if session.design.wall is some(level) {
          <House level={level} unit={camera.unit}/>
          <path class="unpaved" d={svg.path(session.design.outline.curve())}/>
        }
        <Paving on.pick={inspector.pick(value)}/>
        if @shows_cuts { <BorderMarks/><Ties share={0.4}/> }
        <Spotlight/>
        if not session.plan.patio.is_empty() {
          <Dimensions bounds={session.plan.bounds()} unit={camera.unit}/>
        }
        if session.drag?.refusal is some(refusal) and not refusal.curve.is_empty() {
          <path class="refused" d={svg.path(refusal.curve)}/>
        }
        <Grips size={1.15 * camera.unit / @zoom.scale}/>
      </svg>
    </Zoomable>
    <Hint/>
    <div class="key">
      <label><input type="checkbox" role="switch" checked={edit @shows_cuts}/>"Show cuts"</label>
      <PieceStepper/>
      <PointRemover/>
      if @shows_cuts {
        <Key marks_border={true} marks_cut_backs={session.design.cut_back != :off}/>
      }
    </div>
  </section>
}

// The button's place is kept while it's away, since the garden has whatever room the key leaves.
view PointRemover() {
  <div class="point-remover">
    if session.drag is none and edge.chosen is some(position) {
      <ButtonByTheGarden class="small" on.press={edge.remove_handle(position)}>
        "Remove point"
      </ButtonByTheGarden>
    }
  </div>
}

view Hint() {
  <div class="hint" class.is-refusal={session.drag?.refusal is not none}>
    <p role="status">
      if session.drag?.refusal is some(refusal) {
        {words.explain(refusal.flaw, session.design.wall)}
      } else if session.plan.patio.is_empty() {
        "The patio is all behind the wall. Pull it out, or move the wall."
      } else {
        "Drag a point to pull the edge. Click a cut piece to see its paver."
      }
    </p>
  </div>
}
