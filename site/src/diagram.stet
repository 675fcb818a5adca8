// A paver as it's marked out for the saw.
import ./rules/cutting { SawnPaver }
import ./rules/geometry { Bounds, Point, Ring }
import ./rules/marking
import ./rules/picture { Picture }
import ./rules/piece { Format, shape_of }
import ./rules/saw { Strip }
import ./session
import ./svg

// A piece where it lies on the paver, with anything that's written on it.
data Kept { shape: Ring, dots: List<Point>, label: Text?, is_sliver: Bool }

pub view Diagram(paver: SawnPaver) {
  format = paver.first.piece.format
  pieces = marking.shapes(paver).map(((cut, shape)) => Kept {
    shape,
    dots: marking.dots(shape, format),
    label: cut.name,
    is_sliver: cut.is_sliver,
  })

  <MarkedPaver
    title={paver.title()}
    format={format}
    pieces={pieces}
    strip={paver.second.map(((_, strip)) => strip)}
    is_border={paver.is_border}
  />
}

// One picture for several pavers. Their numbers go under it, so two pieces are just 1st and 2nd.
pub view LotDiagram(picture: Picture, is_border: Bool) {
  pieces = List.filled_by(picture.shapes.size, part => Kept {
    shape: shape_of(picture.shapes[part]),
    dots: picture.dots(part),
    label: if picture.shapes.size == 1 { none } else if part == 0 { "1st" } else { "2nd" },
    is_sliver: picture.cuts_of(part).any(cut => cut.is_sliver),
  })

  <MarkedPaver
    title={picture.numbers().join(", ")}
    format={picture.cuts_of(0)[0].piece.format}
    pieces={pieces}
    strip={picture.strip}
    is_border={is_border}
  />
}

view MarkedPaver(title: Str, format: Format, pieces: [Kept], strip: Strip?, is_border: Bool) {
  face = Bounds.of(format.face())
  lettering = max(face.width(), face.height()) / 10.0
  frame = Bounds {
    left: -2.0 * lettering,
    top: -1.3 * lettering,
    right: face.right + 2.0 * lettering,
    bottom: face.bottom + 1.3 * lettering,
  }

  dots = pieces.flat_map(piece => piece.dots)

  <svg
    class="diagram"
    role="img"
    aria-label="How to cut {title}"
    viewBox={svg.view_box(frame)}
    font-size={lettering}
  >
    <rect class="offcut" width={format.length} height={format.width}/>
    for i, piece in pieces key i {
      <path
        class="kept"
        class.taper={is_border}
        class.shared={strip is not none}
        class.sliver={piece.is_sliver}
        d={svg.path(piece.shape)}
      />
      for j, measure in marking.measures(piece.shape, format) key j {
        place = measure.middle + measure.outward * geometry.point(1.05, 0.7) * lettering
        <text class="measure" x={place.x} y={place.y}>{measure.length}</text>
      }
    }
    if strip is some(between) {
      (from, to) = marking.saw_line(between)

      // The inner drawing trims the line to the paver.
      <svg width={format.length} height={format.width}>
        <line
          class="saw"
          x1={from.x}
          y1={from.y}
          x2={to.x}
          y2={to.y}
          stroke-width={session.design.kerf}
        />
      </svg>
    }
    for i, dot in dots key i {
      <circle class="dot" cx={dot.x} cy={dot.y} r={0.26 * lettering}/>
    }
    for i, piece in pieces key i {
      label = piece.label else continue

      // A tiny piece's name is kept on the paver, and so off the measurements round it.
      inset = geometry.point(0.3 * F64(label.size) + 0.2, 0.6) * lettering
      place = geometry.centroid(piece.shape).max(inset).min(face.corners()[2] - inset)
      <text class="name" class.of-sliver={piece.is_sliver} x={place.x} y={place.y}>{label}</text>
    }
  </svg>
  if not dots.is_empty() {
    <small class="dots">
      for i, dot in dots key i { <span>"○ {dot.x} across, {dot.y} down"</span> }
    </small>
  }
}
