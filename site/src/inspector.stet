// Shows where a cut piece comes from, when it's clicked or stepped to.
import icons { Icon }
import ./diagram { Diagram }
import ./rules/cutting { Cut, SawnPaver }
import ./rules/design { Design }
import ./rules/geometry
import ./rules/picture { Picture }
import ./rules/piece { Piece }
import ./session
import ./svg

// A name only means something in the design that it was picked from.
var picked: (Design, Text)? = none

live inspected = if @picked is some((design, name)) and design == session.design {
  find(session.sawn_pavers, name)
} else {
  none
}

fn find(pavers: [SawnPaver], name: Str) -> (Cut, SawnPaver)? {
  for paver in pavers {
    if paver.cuts().first_where(cut => cut.name == name) is some(cut) { return (cut, paver) }
  }

  none
}

pub fn pick(name: Str) { @picked = (session.design, name) }

pub fn close() { @picked = none }

// Picks the piece after the one that's picked, or the one before. The border's follow the
// pattern's.
fn step(is_forward: Bool) {
  var names = session.sawn_pavers
    .flat_map(paver => paver.cuts().map(cut => (paver.is_border, cut.position, cut.name)))
    .sorted()
    .map(((_, _, name)) => name)
  if not is_forward { names.reverse() }
  position = names.find_where(name => @inspected is some((cut, _)) and cut.name == name) else -1
  pick(geometry.around(names, position + 1))
}

pub view PieceStepper() {
  <div class="piece-stepper">
    for is_forward in [false, true] {
      label = if is_forward { "Next cut piece" } else { "Previous cut piece" }
      <button
        class="ghost icon small"
        aria-label={label}
        data-tip={label}
        disabled={session.sawn_pavers.is_empty()}
        on.click={step(is_forward)}
      >
        <Icon name={if is_forward { icons.chevron_right } else { icons.chevron_left }}/>
      </button>
    }
  </div>
}

// Outlines the picked paver's pieces on the paving, and ties them together.
pub view Spotlight() {
  if @inspected is some((_, paver)) {
    rings = paver.cuts().map(cut => cut.piece.ring())
    <g class="spotlight">
      if rings is [first, second] {
        (from, to) = (geometry.centroid(first), geometry.centroid(second))
        <line x1={from.x} y1={from.y} x2={to.x} y2={to.y}/>
      }
      <path d={svg.paths(rings)}/>
    </g>
  }
}

// A sliver's waist is named only if nothing else makes it one.
fn thinness(sliver: Piece) -> Text {
  if not sliver.is_thinner_than(session.design.sliver_limit) and sliver.waist() is some(width) {
    return "{width} mm across at its waist"
  }

  "{sliver.thickness().floor().to_fixed(0)} mm across"
}

fn describe_cut_back(name: Str) -> Text? {
  cut_back = try session.cut_backs.first_where(it => it.joined == name or it.rest == name)
  rest = cut_back.rest else return "It replaces two pieces."
  "It's cut back with piece {if rest == name { cut_back.joined } else { rest }}."
}

pub view Inspector() {
  if @inspected is some((cut, paver)) {
    <section class="inspector" aria-label="Picked piece">
      <div><Diagram picture={Picture.of(paver, session.design.kerf)}/></div>
      <div>
        <h2>"Piece {cut.name}"</h2>
        <p>
          if paver.cuts().first_where(other => other.name != cut.name) is some(partner) {
            "It shares a paver with piece {partner.name}, and leaves room for the {session.design.kerf} mm saw cut."
          } else {
            "It has a paver to itself."
          }
          if cut.is_sliver { " It's a sliver, just {thinness(cut.piece)}." }
          if describe_cut_back(cut.name) is some(words) { " {words}" }
        </p>
      </div>
      <button class="ghost icon small" aria-label="Close" on.click={close()}>
        <Icon name={icons.x}/>
      </button>
    </section>
  }
}
