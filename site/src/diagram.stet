// A paver as it's marked out for the saw.
import ./rules/cutting { SawnPaver }
import ./rules/geometry { Bounds }
import ./rules/marking
import ./session
import ./svg

pub view Diagram(paver: SawnPaver) {
  format = paver.first.piece.format
  face = Bounds.of(format.face())
  lettering = max(face.width(), face.height()) / 10.0
  frame = Bounds {
    left: -2.0 * lettering,
    top: -1.3 * lettering,
    right: face.right + 2.0 * lettering,
    bottom: face.bottom + 1.3 * lettering,
  }

  dots = marking.shapes(paver).flat_map(((_, shape)) => marking.dots(shape, format))

  <svg
    class="diagram"
    role="img"
    aria-label="How to cut {paver.title()}"
    viewBox={svg.view_box(frame)}
    font-size={lettering}
  >
    <rect class="offcut" width={format.length} height={format.width}/>
    for i, (cut, shape) in marking.shapes(paver) key i {
      <path
        class="kept"
        class.taper={paver.is_border}
        class.shared={paver.second is not none}
        class.sliver={cut.is_sliver}
        d={svg.path(shape)}
      />
      for j, measure in marking.measures(shape, format) key j {
        place = measure.middle + measure.outward * geometry.point(1.05, 0.7) * lettering
        <text class="measure" x={place.x} y={place.y}>{measure.length}</text>
      }
    }
    if paver.second is some((_, strip)) {
      (from, to) = marking.saw_line(strip)

      // The inner drawing trims the line to the paver.
      <svg width={format.length} height={format.width}>
        <line
          class="saw"
          x1={from.x}
          y1={from.y}
          x2={to.x}
          y2={to.y}
          stroke-width={session.design.kerf}
        />
      </svg>
    }
    for i, dot in dots key i {
      <circle class="dot" cx={dot.x} cy={dot.y} r={0.26 * lettering}/>
    }
    for i, (cut, shape) in marking.shapes(paver) key i {
      // A tiny piece's name is kept on the paver, and so off the measurements round it.
      inset = geometry.point(0.3 * F64(cut.name.size) + 0.2, 0.6) * lettering
      place = geometry.centroid(shape).max(inset).min(face.corners()[2] - inset)
      <text class="name" class.of-sliver={cut.is_sliver} x={place.x} y={place.y}>{cut.name}</text>
    }
  </svg>
  if not dots.is_empty() {
    <small class="dots">
      for i, dot in dots key i { <span>"○ {dot.x} across, {dot.y} down"</span> }
    </small>
  }
}
