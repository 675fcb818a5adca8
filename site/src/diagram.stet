// A paver as it's marked out for the saw.
import ./rules/geometry { Bounds }
import ./rules/marking
import ./rules/picture { Picture }
import ./rules/piece { shape_of }
import ./session
import ./svg

pub view Diagram(picture: Picture) {
  format = picture.format
  shapes = picture.shapes.map(marks => shape_of(marks))
  face = Bounds.of(format.face())
  lettering = max(face.width(), face.height()) / 10.0
  frame = Bounds {
    left: -2.0 * lettering,
    top: -1.3 * lettering,
    right: face.right + 2.0 * lettering,
    bottom: face.bottom + 1.3 * lettering,
  }

  dots = List.filled_by(shapes.size, part => picture.dots(part)).flat_map(it => it)

  <svg
    class="diagram"
    role="img"
    aria-label="How to cut {picture.numbers().join(", ")}"
    viewBox={svg.view_box(frame)}
    font-size={lettering}
  >
    <rect class="offcut" width={format.length} height={format.width}/>
    for part, shape in shapes key part {
      <path
        class="kept"
        class.border-cut={picture.is_border}
        class.shared={picture.strip is not none}
        class.sliver={picture.has_sliver(part)}
        d={svg.path(shape)}
      />
      for j, measure in marking.measures(shape, format) key j {
        place = measure.middle + measure.outward * geometry.point(1.05, 0.7) * lettering
        <text class="measure" x={place.x} y={place.y}>{measure.length}</text>
      }
    }
    if picture.strip is some(between) {
      (from, to) = marking.saw_line(between)

      // The inner drawing trims the line to the paver.
      <svg width={format.length} height={format.width}>
        <line
          class="saw"
          x1={from.x}
          y1={from.y}
          x2={to.x}
          y2={to.y}
          stroke-width={session.design.kerf}
        />
      </svg>
    }
    for i, dot in dots key i {
      <circle class="dot" cx={dot.x} cy={dot.y} r={0.26 * lettering}/>
    }
    for part, shape in shapes key part {
      label = picture.label(part) else continue

      // A tiny piece's name is kept on the paver, and so off the measurements round it.
      inset = geometry.point(0.3 * F64(label.size) + 0.2, 0.6) * lettering
      place = geometry.centroid(shape).max(inset).min(face.corners()[2] - inset)
      <text class="name" class.of-sliver={picture.has_sliver(part)} x={place.x} y={place.y}>
        {label}
      </text>
    }
  </svg>
  if not dots.is_empty() {
    <small class="dots">
      for i, dot in dots key i { <span>"○ {dot.x} across, {dot.y} down"</span> }
    </small>
  }
}
