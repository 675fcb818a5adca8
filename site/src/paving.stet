// Draws the paving, for the garden and for the printed plan.
import ./annotations { CutMark, Tie }
import ./rules/geometry { Point, Pose, heading }
import ./rules/piece { Piece }
import ./session
import ./svg

// Pavers vary in shade, as real ones do. Whole ones are drawn as one path for each shade, since
// there can be thousands.
const shade_count = 4

// A paver's shade comes from its place in the pattern, so that it keeps it as the pattern slides.
fn shade_of(piece: Piece, pattern_origin: Point) -> Int {
  place = piece.pose.origin - pattern_origin
  noise = ((place.x * 0.0129898 + place.y * 0.078233).sin() * 437.585).floor_mod(1.0)
  (noise * F64(shade_count)).to_int_clamped(0, shade_count - 1)
}

fn whole_paths(pieces: [Piece], pattern_origin: Point) -> List<Text> {
  var paths = List.filled(shade_count, Text())
  for piece in pieces {
    if piece.is_whole() {
      paths[shade_of(piece, pattern_origin)].add(svg.path(piece.ring()))
    }
  }

  paths
}

live pattern_origin = session.design.shift.offset().rotate(heading(session.design.radians()))
live slivers = session.sawn_pavers.flat_map(paver => paver.cuts()).filter(cut => cut.is_sliver)

pub view Paving(on.pick: Text) {
  <g class="paving">
    <path class="bed" d={svg.paths(session.plan.patio)}/>
    <Pieces is_border={false} on.pick={on.pick(value)}/>
    <Pieces is_border={true} on.pick={on.pick(value)}/>

    // A sliver can be too small to see, so each has a ring round it.
    for cut in @slivers key cut.name {
      middle = geometry.centroid(cut.piece.ring())
      <circle
        class="sliver-ring"
        cx={middle.x}
        cy={middle.y}
        r="50"
        role="presentation"
        on.click={on.pick(cut.name)}
      />
    }
  </g>
}

// The border's pieces, or else the pattern's.
view Pieces(is_border: Bool, on.pick: Text) {
  live colour = if is_border { session.supplies.border_colour } else { session.supplies.colour }
  live origin = if is_border { Point.zero() } else { @pattern_origin }
  live paths = if is_border {
    whole_paths(session.plan.border.pieces, @origin)
  } else {
    whole_paths(session.plan.field.pieces, @origin)
  }

  <g class={if is_border { "border" } else { "field" }} data-colour={@colour}>
    for shade, path in @paths key shade { <path class="whole shade-{shade}" d={path}/> }
    for i, paver in session.sawn_pavers key i {
      if paver.is_border != is_border { continue }
      for j, cut in paver.cuts() key j {
        <path
          class="cut shade-{shade_of(cut.piece, @origin)}"
          class.pattern-cut={not is_border}
          class.border-cut={is_border}
          class.shared={paver.second is not none}
          class.sliver={cut.is_sliver}
          d={svg.path(cut.piece.ring())}
          role="presentation"
          on.click={on.pick(cut.name)}
        />
      }
    }
  </g>
}

// A cut border paver keeps its colour in the garden, so it's marked instead. Slivers and pieces
// that share a paver have colours of their own.
pub view BorderMarks() {
  <g>
    for i, paver in session.sawn_pavers key i {
      if not paver.is_border or paver.second is not none or paver.first.is_sliver { continue }
      piece = paver.first.piece
      middle = Pose { ..piece.pose, origin: geometry.centroid(piece.ring()) }
      <CutMark middle={middle} size={0.7 * piece.thickness()}/>
    }
  </g>
}

// Ties each cut-back's pieces together. `share` is a tie's length, as a share of a paver's. It's
// less on a narrow paver, so that it stays between the sides.
pub view Ties(share: F64) {
  paver = session.design.paver()
  size = share * F64(min(paver.length, 2 * paver.width))

  <g class="ties">
    for cut_back in session.cut_backs key cut_back.joined {
      <Tie seam={cut_back.seam} size={size}/>
    }
  </g>
}
