// A shift of the pattern that's worth offering.
import ./design { Design }
import ./geometry { Point, heading }
import ./pattern { Shift }
import ./plan { Plan }
import ./score { Score }

// The slivers on the plan that the page draws for a design, which is after any cutting back.
spec fn slivers_in(design: Design) -> Int { Plan(design).slivers() }

// Fewer slivers come first, then fewer small pieces if they're chosen, and then fewer cut-backs.
spec fn beats(after: Plan, before: Plan) -> Bool {
  if after.slivers() != before.slivers() { return after.slivers() < before.slivers() }
  if before.cure == :small_pieces and after.small_pieces() != before.small_pieces() {
    return after.small_pieces() < before.small_pieces()
  }

  after.cut_backs.size < before.cut_backs.size
}

pub type Suggestion {
  pub readonly design: Design,
  pub readonly shift: Shift,
  pub readonly before: Score,
  pub readonly after: Score,
  pub readonly extra_pavers: Int,
}
  claim @before == Plan(@design).score()
  claim @after == Plan(Design { ..@design, shift: @shift }).score()
  claim @after < @before
  claim @before.slivers == slivers_in(@design)
  claim @after.slivers == slivers_in(Design { ..@design, shift: @shift })
  claim @after.slivers <= @before.slivers
  claim @extra_pavers
    == Plan(Design { ..@design, shift: @shift }).paver_count() - Plan(@design).paver_count()

// Lays the design in full both ways, and offers the shift just if that beats the present position.
pub fn Suggestion.of(design: Design, shift: Shift) -> Suggestion? {
  claim (result is not none) == beats(Plan(Design { ..design, shift }), Plan(design))
  claim if design.cut_back == :off {
    (result is not none) == (slivers_in(Design { ..design, shift }) < slivers_in(design))
  }

  claim if result is some(offer) { offer.design == design and offer.shift == shift }

  (now, shifted) = (Plan(design), Plan(Design { ..design, shift }))
  (before, after) = (now.score(), shifted.score())
  if after >= before { return none }
  extra_pavers = shifted.paver_count() - now.paver_count()
  Suggestion { design, shift, before, after, extra_pavers }
}

// A design that has changed since the suggestion was made is left alone.
pub fn Suggestion.apply(self, edit design: Design) {
  claim slivers_in(design) <= slivers_in(old design)
  claim design == Design { ..old design, shift: design.shift }
  claim if old design == @design { slivers_in(design) == @after.slivers }
  claim design.shift == if old design == @design { @shift } else { old design.shift }

  if design == @design { design.shift = @shift }
}

// How far the pattern would move, to the right and down the plan.
pub fn Suggestion.slide(self) -> Point {
  (@shift.offset() - @design.shift.offset()).rotate(heading(@design.radians()))
}
