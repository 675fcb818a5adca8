// The parts of the laying plan that say how to cut each piece, and where it goes.
import ./diagram { Diagram }
import ./paving { Ties }
import ./rules/geometry { Bounds }
import ./rules/labels { Label }
import ./rules/maps
import ./rules/picture { Picture }
import ./rules/piece { Piece }
import ./session
import ./svg

live lettering = maps.lettering(session.design.paver())
live piece_maps = maps.maps(session.plan.bounds(), session.sawn_pavers, @lettering)

fn reaches(piece: Piece, frame: Bounds) -> Bool { Bounds.of(piece.ring()).overlaps(frame) }

pub view CutBackList() {
  if not session.cut_backs.is_empty() {
    <section class="cut-backs">
      <h3>"Cut-backs: {session.cut_backs.size.with_commas()}"</h3>
      <p>
        "Leave these places open as you lay the whole pavers, even where one would fit. Each has a black tie on the maps."
      </p>
      <ul>
        for cut_back in session.cut_backs key cut_back.joined {
          <li>
            if cut_back.rest is some(rest) {
              "{cut_back.joined} and {rest}"
            } else {
              "{cut_back.joined} replaces two"
            }
          </li>
        }
      </ul>
    </section>
  }
}

pub view PieceMaps() {
  for i, map in @piece_maps key i {
    <section class="piece-map">
      <h3>
        "Where the cut pieces go" if @piece_maps.size > 1 { ", part {i + 1} of {@piece_maps.size}" }
      </h3>
      <PieceMap frame={map.frame} labels={map.labels}/>
    </section>
  }
}

view PieceMap(frame: Bounds, labels: [Label]) {
  whole = (session.plan.field.pieces + session.plan.border.pieces).filter(
    piece => piece.is_whole() and reaches(piece, frame)
  )

  <svg role="img" aria-label="Numbered pieces" viewBox={svg.view_box(frame)} font-size={@lettering}>
    <path class="uncut" d={svg.paths(whole.map(piece => piece.ring()))}/>
    for i, paver in session.sawn_pavers key i {
      for cut in paver.cuts() key cut.name {
        if not reaches(cut.piece, frame) { continue }
        <path
          class="kept"
          class.border-cut={paver.is_border}
          class.shared={paver.second is not none}
          class.sliver={cut.is_sliver}
          d={svg.path(cut.piece.ring())}
        />
      }
    }
    <Ties share={0.25}/>
    for label in labels key label.cut.name {
      (from, to) = label.line else continue
      <line class="leader" x1={from.x} y1={from.y} x2={to.x} y2={to.y}/>
      <circle class="leader" cx={to.x} cy={to.y} r={0.12 * @lettering}/>
    }
    for label in labels key label.cut.name {
      Label { cut, middle, degrees, .. } = label
      <text
        class="name"
        class.of-sliver={cut.is_sliver}
        x={middle.x}
        y={middle.y}
        transform={if degrees == 0.0 { none } else { "rotate({degrees} {middle.x} {middle.y})" }}
      >
        {cut.name}
      </text>
    }
  </svg>
}

pub view CuttingList() {
  <SawnPavers title="Cutting list for the pattern" is_border={false}>
    "Pavers are drawn face up, with lengths in millimetres along their own sides. Cut through any dots, which are measured from the top left corner. Split a shared paver on the dashed line, and then trim each piece. Pavers that are cut alike, to within a millimetre, have one picture, with their count and numbers under it. Two numbers joined by + are the pieces marked 1st and 2nd, in that order."
  </SawnPavers>
  <SawnPavers title="Cutting list for the border" is_border={true}>
    "Take the same off both sides of a taper, unless it has dots to cut to."
  </SawnPavers>
}

view SawnPavers(title: Str, is_border: Bool, children: view()) {
  pavers = session.sawn_pavers.filter(paver => paver.is_border == is_border)
  pictures = picture.pictures(pavers, session.design.kerf)

  if not pavers.is_empty() {
    <section class="cutting-list">
      <h3>
        "{title}: {pavers.size.with_noun("paver", "pavers")}"
        if pictures.size < pavers.size { " in {pictures.size.with_noun("picture", "pictures")}" }
      </h3>
      <p>children()</p>
      <ul>
        for i, it in pictures key i { <PictureCard picture={it}/> }
      </ul>
    </section>
  }
}

// This is about six lines of one column. A list that's longer has a row to itself.
const letters_in_a_column = 120

view PictureCard(picture: Picture) {
  (numbers, slivers) = (picture.numbers(), picture.slivers_to_name())

  <li class.wide={(numbers + slivers).join(", ").char_count() > letters_in_a_column}>
    <Diagram picture={picture}/>

    // A lone paver has its numbers on its pieces.
    if picture.pavers.size > 1 {
      <p class="numbers">
        <b>"× {picture.pavers.size.with_commas()}:"</b>
        <Entries entries={numbers}/>
      </p>
    }
    if not slivers.is_empty() {
      <p class="some-slivers">"Slivers: only" <Entries entries={slivers}/></p>
    }
  </li>
}

// A line can break between entries, but not in a pair or a range.
view Entries(entries: [Text]) {
  for i, entry in entries key i {
    if i == 0 { " " } else { ", " }
    <span>{entry}</span>
  }
}
