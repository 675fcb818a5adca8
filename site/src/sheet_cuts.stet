// The parts of the laying plan that say which pieces to cut, and how.
import ./diagram { Diagram }
import ./rules/picture { Picture }
import ./session

pub view CutBackList() {
  if not session.cut_backs.is_empty() {
    <section class="cut-backs">
      <h3>"Cut-backs: {session.cut_backs.size.with_commas()}"</h3>
      <p>
        "Leave these places open as you lay the whole pavers, even where one would fit. Each has a black tie on the maps."
      </p>
      <ul>
        for cut_back in session.cut_backs key cut_back.joined {
          <li>
            if cut_back.rest is some(rest) {
              "{cut_back.joined} and {rest}"
            } else {
              "{cut_back.joined} replaces two"
            }
          </li>
        }
      </ul>
    </section>
  }
}

pub view CuttingList() {
  <SawnPavers title="Cutting list for the pattern" is_border={false}>
    "Pavers are drawn face up, with lengths in millimetres along their own sides. Cut through any dots, which are measured from the top left corner. Split a shared paver on the dashed line, and then trim each piece. Pavers that are cut alike, to within a millimetre, have one picture, with their count and numbers under it. Two numbers joined by + are the pieces marked 1st and 2nd, in that order."
  </SawnPavers>
  <SawnPavers title="Cutting list for the border" is_border={true}>
    "Take the same off both sides of a taper, unless it has dots to cut to."
  </SawnPavers>
}

view SawnPavers(title: Str, is_border: Bool, children: view()) {
  pavers = session.sawn_pavers.filter(paver => paver.is_border == is_border)
  pictures = picture.pictures(pavers, session.design.kerf)

  if not pavers.is_empty() {
    <section class="cutting-list">
      <h3>
        "{title}: {pavers.size.with_noun("paver", "pavers")}"
        if pictures.size < pavers.size { " in {pictures.size.with_noun("picture", "pictures")}" }
      </h3>
      <p>children()</p>
      <ul>
        for i, it in pictures key i { <PictureCard picture={it}/> }
      </ul>
    </section>
  }
}

// This is about six lines of one column. A list that's longer has a row to itself.
const letters_in_a_column = 120

view PictureCard(picture: Picture) {
  (numbers, slivers) = (picture.numbers(), picture.slivers_to_name())

  <li class.wide={(numbers + slivers).join(", ").char_count() > letters_in_a_column}>
    <Diagram picture={picture}/>

    // A lone paver has its numbers on its pieces.
    if picture.pavers.size > 1 {
      <p class="numbers">
        <b>"× {picture.pavers.size.with_commas()}:"</b>
        <Entries entries={numbers}/>
      </p>
    }
    if not slivers.is_empty() {
      <p class="some-slivers">"Slivers: only" <Entries entries={slivers}/></p>
    }
  </li>
}

// A line can break between entries, but not in a pair or a range.
view Entries(entries: [Text]) {
  for i, entry in entries key i {
    if i == 0 { " " } else { ", " }
    <span>{entry}</span>
  }
}
