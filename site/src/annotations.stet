// What's drawn round the paving, in the garden and on the printed plan.
import ./rules/geometry { Bounds, Pose, point }
import ./svg
import ./words { metres }

// A slash across a paver, which fits in a square of this size. It's white with a dark rim, so that
// one or the other stands out on any colour of paver.
pub view CutMark(middle: Pose, size: F64) {
  shape: List<(F64, F64)> = [(-4.5, 4), (1, -4), (4.5, -4), (-1, 4)]

  <path class="cut-mark" d={outline_at(middle, size, shape)} stroke-width={0.08 * size}/>
}

// A black bow tie with a white rim. It's centred on the seam, and `size` long across it.
pub view Tie(seam: Pose, size: F64) {
  shape: List<(F64, F64)> = [(-5, -3), (0, -0.8), (5, -3), (5, 3), (0, 0.8), (-5, 3)]

  <path class="tie" d={outline_at(seam, size, shape)} stroke-width={0.12 * size}/>
}

// A mark's shape is given as if its size were 10.
fn outline_at(middle: Pose, size: F64, shape: [(F64, F64)]) -> Text {
  svg.path(shape.map(((x, y)) => middle.to_outer(point(x, y) * (size / 10.0))))
}

const swatch_middle = Pose { origin: point(0, 0), along: point(1, 0) }

pub view Key(marks_border: Bool = false, marks_cut_backs: Bool) {
  <ul class="swatches">
    <li class="is-pattern-cut">"Cut"</li>
    <li class="is-border-cut">
      if marks_border {
        <svg viewBox="-5 -5 10 10" aria-hidden="true">
          <CutMark middle={swatch_middle} size={10.0}/>
        </svg>
      }
      "Cut border"
    </li>
    <li class="is-shared">"Shares a paver"</li>
    <li class="is-sliver">"Sliver"</li>
    if marks_cut_backs {
      <li class="is-cut-back">
        <svg viewBox="-5 -5 10 10" aria-hidden="true">
          <Tie seam={swatch_middle} size={9.0}/>
        </svg>
        "Cut-back"
      </li>
    }
  </ul>
}

pub view House(level: Int, unit: F64) {
  <rect class="house" x="-100000" y={level - 100_000} width="200000" height="100000"/>
  <rect
    class="house-wall"
    x="-100000"
    y={F64(level) - 1.5 * unit}
    width="200000"
    height={1.5 * unit}
  />
}

// `unit` is a hundredth of the drawing's size, which keeps lettering the same for any patio.
// `gap` is how many of those the lines stand off from the patio.
pub view Dimensions(bounds: Bounds, unit: F64, gap: F64 = 4.0) {
  Bounds { left, top, right, bottom } = bounds
  (under, beside) = (bottom + gap * unit, right + gap * unit)
  middle = bounds.middle()

  <g class="dimensions" font-size={2.2 * unit} stroke-width={0.15 * unit}>
    <path d="M{left} {under}H{right}M{left} {under - unit}v{2.0 * unit}M{right} {under - unit}v{2.0 * unit}"/>
    <path d="M{beside} {top}V{bottom}M{beside - unit} {top}h{2.0 * unit}M{beside - unit} {bottom}h{2.0 * unit}"/>
    <text x={middle.x} y={under + 3.0 * unit}>{metres(bounds.width())}</text>
    <text transform="translate({beside + unit} {middle.y}) rotate(90)">
      {metres(bounds.height())}
    </text>
  </g>
}
