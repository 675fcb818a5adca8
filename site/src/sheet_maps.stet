// The laying plan's maps, which say where each cut piece goes.
import ./paving { Ties }
import ./rules/geometry { Bounds }
import ./rules/labels { Label }
import ./rules/maps
import ./rules/piece { Piece }
import ./session
import ./svg

live lettering = maps.lettering(session.design.paver())
live piece_maps = maps.maps(session.plan.bounds(), session.sawn_pavers, @lettering)

fn reaches(piece: Piece, frame: Bounds) -> Bool { Bounds.of(piece.ring()).overlaps(frame) }

pub view PieceMaps() {
  for i, map in @piece_maps key i {
    <section class="piece-map">
      <h3>
        "Where the cut pieces go" if @piece_maps.size > 1 { ", part {i + 1} of {@piece_maps.size}" }
      </h3>
      <PieceMap frame={map.frame} labels={map.labels}/>
    </section>
  }
}

view PieceMap(frame: Bounds, labels: [Label]) {
  whole = (session.plan.field.pieces + session.plan.border.pieces).filter(
    piece => piece.is_whole() and reaches(piece, frame)
  )

  <svg role="img" aria-label="Numbered pieces" viewBox={svg.view_box(frame)} font-size={@lettering}>
    <path class="uncut" d={svg.paths(whole.map(piece => piece.ring()))}/>
    for i, paver in session.sawn_pavers key i {
      for cut in paver.cuts() key cut.name {
        if not reaches(cut.piece, frame) { continue }
        <path
          class="kept"
          class.border-cut={paver.is_border}
          class.shared={paver.second is not none}
          class.sliver={cut.is_sliver}
          d={svg.path(cut.piece.ring())}
        />
      }
    }
    <Ties share={0.25}/>
    for label in labels key label.cut.name {
      (from, to) = label.line else continue
      <line class="leader" x1={from.x} y1={from.y} x2={to.x} y2={to.y}/>
      <circle class="leader" cx={to.x} cy={to.y} r={0.12 * @lettering}/>
    }
    for label in labels key label.cut.name {
      Label { cut, middle, degrees, .. } = label
      <text
        class="name"
        class.of-sliver={cut.is_sliver}
        x={middle.x}
        y={middle.y}
        transform={if degrees == 0.0 { none } else { "rotate({degrees} {middle.x} {middle.y})" }}
      >
        {cut.name}
      </text>
    }
  </svg>
}
