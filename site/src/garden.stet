// The patio in its garden.
import extra/zoomable { Zoomable }
import ./camera
import ./grips { Grips }
import ./inspector { Spotlight }
import ./paving { Paving }
import ./rules/geometry { Bounds }
import ./session
import ./svg
import ./words { metres }

pub view Garden() {
  var shows_cuts = true
  var zoom = zoomable.Zoom.new()

  <section
    class="garden"
    class.shows-cuts={@shows_cuts}
    aria-label="Garden"
    on.keydown={if event.key is "Delete" | "Backspace" { grips.remove_chosen() }}
  >
    <Zoomable label="Patio" zoom={edit @zoom} fills={true} wheel_zooms={true}>
      <svg id="garden" viewBox={svg.view_box(camera.frame)}>
        if session.design.wall is some(level) {
          <House level={level} unit={camera.unit}/>
          <path class="unpaved" d={svg.path(session.design.outline.curve())}/>
        }
        <Paving on.pick={inspector.pick(value)}/>
        <Spotlight/>
        if not session.plan.patio.is_empty() {
          <Dimensions bounds={session.plan.bounds()} unit={camera.unit}/>
        }
        if session.drag?.refusal is some(refusal) and not refusal.curve.is_empty() {
          <path class="refused" d={svg.path(refusal.curve)}/>
        }
        <Grips size={1.15 * camera.unit / @zoom.scale}/>
      </svg>
    </Zoomable>
    <Hint/>
    <div class="key">
      <label><input type="checkbox" role="switch" checked={edit @shows_cuts}/>"Show cuts"</label>
      if @shows_cuts { <Key/> }
    </div>
  </section>
}

view Hint() {
  <div class="hint" class.is-refusal={session.drag?.refusal is not none}>
    <p role="status">
      if session.drag?.refusal is some(refusal) {
        {words.explain(refusal.flaw)}
      } else if session.plan.patio.is_empty() {
        "The patio is all behind the wall. Pull it out, or move the wall."
      } else {
        "Drag a point to pull the edge. Click a cut piece to see its paver."
      }
    </p>
    if session.drag is none and grips.chosen is not none {
      <button class="small" on.click={grips.remove_chosen()}>"Remove point"</button>
    }
  </div>
}

pub view Key() {
  <ul class="swatches">
    <li class="is-single">"Cut"</li>
    <li class="is-shared">"Shares a paver"</li>
    <li class="is-sliver">"Sliver"</li>
  </ul>
}

pub view House(level: Int, unit: F64) {
  <rect class="house" x="-100000" y={level - 100_000} width="200000" height="100000"/>
  <rect
    class="house-wall"
    x="-100000"
    y={F64(level) - 1.5 * unit}
    width="200000"
    height={1.5 * unit}
  />
}

// `unit` is a hundredth of the drawing's size, which keeps lettering the same for any patio.
pub view Dimensions(bounds: Bounds, unit: F64) {
  Bounds { left, top, right, bottom } = bounds
  (under, beside) = (bottom + 4.0 * unit, right + 4.0 * unit)
  middle = bounds.middle()

  <g class="dimensions" font-size={2.2 * unit} stroke-width={0.15 * unit}>
    <path d="M{left} {under}H{right}M{left} {under - unit}v{2.0 * unit}M{right} {under - unit}v{2.0 * unit}"/>
    <path d="M{beside} {top}V{bottom}M{beside - unit} {top}h{2.0 * unit}M{beside - unit} {bottom}h{2.0 * unit}"/>
    <text x={middle.x} y={under + 3.0 * unit}>{metres(bounds.width())}</text>
    <text transform="translate({beside + unit} {middle.y}) rotate(90)">
      {metres(bounds.height())}
    </text>
  </g>
}
