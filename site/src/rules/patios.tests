// Patios for tests to share. What isn't given is as on a first visit.
import ./design { Design }
import ./outline { Outline, Spot }
import ./plan { Plan }
import ./shapes { Shape }

pub fn stock(shape: Shape) -> Design { Design { outline: shape.outline() } }

pub fn kidney() -> Design { stock(:kidney) }

pub fn peanut() -> Design { stock(:peanut) }

// A circle that's 3 m across, whose top left bound is the garden's origin.
pub fn circle() -> Design { stock(:circle) }

// The circle with a wall through its middle.
pub fn half_circle() -> Design { Design { ..circle(), wall: 1500 } }

pub fn outline_through(handles: [(Int, Int)]) -> Outline {
  Outline(handles.map(((x, y)) => Spot { x, y }))
}

// The plan that a design would have with nothing cut back.
pub fn uncured(design: Design) -> Plan { Plan(Design { ..design, cut_back: :off }) }
