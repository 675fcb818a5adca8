// A shift of the pattern that's worth offering.
import ./design { Design }
import ./geometry { Point, heading }
import ./pattern { Shift }
import ./plan { Plan }

// The slivers on the plan that the page draws for a design.
spec fn slivers_in(design: Design) -> Int { Plan(design).slivers() }

pub type Suggestion {
  pub readonly design: Design,
  pub readonly shift: Shift,
  pub readonly slivers_before: Int,
  pub readonly slivers_after: Int,
  pub readonly extra_pavers: Int,
}
  claim @slivers_before == slivers_in(@design)
  claim @slivers_after == slivers_in(Design { ..@design, shift: @shift })
  claim @slivers_after < @slivers_before
  claim @extra_pavers
    == Plan(Design { ..@design, shift: @shift }).paver_count() - Plan(@design).paver_count()

// Lays the design in full both ways, and offers the shift just if it leaves fewer slivers.
pub fn Suggestion.of(design: Design, shift: Shift) -> Suggestion? {
  claim (result is not none) == (slivers_in(Design { ..design, shift }) < slivers_in(design))
  claim if result is some(offer) { offer.design == design and offer.shift == shift }

  (before, after) = (Plan(design), Plan(Design { ..design, shift }))
  (slivers_before, slivers_after) = (before.slivers(), after.slivers())
  if slivers_after >= slivers_before { return none }
  extra_pavers = after.paver_count() - before.paver_count()
  Suggestion { design, shift, slivers_before, slivers_after, extra_pavers }
}

// A design that has changed since the suggestion was made is left alone.
pub fn Suggestion.apply(self, edit design: Design) {
  claim slivers_in(design) <= slivers_in(old design)
  claim design == Design { ..old design, shift: design.shift }
  claim if old design == @design { slivers_in(design) == @slivers_after }
  claim design.shift == if old design == @design { @shift } else { old design.shift }

  if design == @design { design.shift = @shift }
}

// How far the pattern would move, to the right and down the plan.
pub fn Suggestion.slide(self) -> Point {
  (@shift.offset() - @design.shift.offset()).rotate(heading(@design.radians()))
}
