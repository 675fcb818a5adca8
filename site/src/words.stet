// How measurements and refusals are written.
import ./rules/outline { Flaw }

pub fn metres(millimetres: F64) -> Text { "{(millimetres / 1000.0).to_fixed(2)} m" }

pub fn square_metres(square_millimetres: F64) -> Text {
  "{(square_millimetres / 1e6).to_fixed(1)} m²"
}

// The limits are on the whole outline, so a flaw may be in a part that isn't paved.
pub fn explain(flaw: Flaw, wall: Int?) -> Text {
  state(flaw) + if wall is none { "" } else { " The outline behind the wall counts too." }
}

fn state(flaw: Flaw) -> Text {
  match flaw {
    :too_few_handles => "An edge needs at least {outline.fewest_handles} points."
    :too_many_handles => "An edge can have {outline.most_handles} points at most."
    :crowded => "Those points would be too close together."
    :too_big => "A patio can be {outline.largest_side / 1000} m across at most."
    :tight_bend =>
      "That bend is too tight to pave. The least radius is {outline.tightest_radius} mm."
    :pinched => "The edge would come within {outline.narrowest_neck} mm of itself."
  }
}
