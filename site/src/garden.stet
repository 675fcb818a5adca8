// The patio in its garden.
import extra/zoomable { Zoomable }
import ./paving { Paving }
import ./rules/geometry { Bounds }
import ./session
import ./svg
import ./words { metres }

pub view Garden() {
  var shows_cuts = true
  live frame = session.design.outline.bounds().grown(600.0)
  live unit = max(@frame.width(), @frame.height()) / 100.0

  <section class="garden" class.shows-cuts={@shows_cuts} aria-label="Garden">
    <Zoomable label="Patio" fills={true} wheel_zooms={true}>
      <svg id="garden" viewBox={svg.view_box(@frame)}>
        if session.design.wall is some(level) { <House level={level} unit={@unit}/> }
        <Paving/>
        <Dimensions bounds={session.plan.bounds()} unit={@unit}/>
      </svg>
    </Zoomable>
    <div class="key">
      <label><input type="checkbox" role="switch" checked={edit @shows_cuts}/>"Show cuts"</label>
      if @shows_cuts { <Key/> }
    </div>
  </section>
}

pub view Key() {
  <ul class="swatches">
    <li class="is-single">"Cut"</li>
    <li class="is-shared">"Shares a paver"</li>
    <li class="is-sliver">"Sliver"</li>
  </ul>
}

pub view House(level: Int, unit: F64) {
  <rect class="house" x="-100000" y={level - 100_000} width="200000" height="100000"/>
  <rect
    class="house-wall"
    x="-100000"
    y={F64(level) - 1.5 * unit}
    width="200000"
    height={1.5 * unit}
  />
}

// `unit` is a hundredth of the drawing's size, which keeps lettering the same for any patio.
pub view Dimensions(bounds: Bounds, unit: F64) {
  Bounds { left, top, right, bottom } = bounds
  (under, beside) = (bottom + 4.0 * unit, right + 4.0 * unit)
  middle = bounds.middle()

  <g class="dimensions" font-size={2.2 * unit} stroke-width={0.15 * unit}>
    <path d="M{left} {under}H{right}M{left} {under - unit}v{2.0 * unit}M{right} {under - unit}v{2.0 * unit}"/>
    <path d="M{beside} {top}V{bottom}M{beside - unit} {top}h{2.0 * unit}M{beside - unit} {bottom}h{2.0 * unit}"/>
    <text x={middle.x} y={under + 3.0 * unit}>{metres(bounds.width())}</text>
    <text transform="translate({beside + unit} {middle.y}) rotate(90)">
      {metres(bounds.height())}
    </text>
  </g>
}
