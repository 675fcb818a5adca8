// All the choices that decide where the pieces go, and how they're cut.
import json { Json }
import ./border { Course }
import ./cut_back { Cure }
import ./outline { Coordinate, Outline }
import ./pattern { Bond, Pattern, Shift }
import ./piece { Format }
import ./saw { Kerf }

// The direction of the pattern's rows, in degrees clockwise.
pub type Angle = Int where 0 <= it <= 180

pub type SliverLimit = Int where 10 <= it <= 50, "The limit for a sliver is 10 to 50 mm."

pub data Design {
  outline: Outline,
  wall: Coordinate? = none,
  // These are the figures as they were typed, for the fields. Everything else uses `paver`.
  format: Format = Format { length: 200, width: 100 },
  bond: Bond = :herringbone,
  angle: Angle = 45,
  shift: Shift = Shift {},
  course: Course = :soldier,
  kerf: Kerf = 3,
  sliver_limit: SliverLimit = 30,
  cut_back: Cure = :off,
}

pub Design is Json

// The size of paver that's laid and ordered. It's the same whichever way round it was entered.
pub fn Design.paver(self) -> Format {
  Format { length: max(@format.length, @format.width), width: min(@format.length, @format.width) }
}

pub fn Design.pattern(self) -> Pattern { Pattern { bond: @bond, format: @paver(), shift: @shift } }

pub fn Design.radians(self) -> F64 { F64(@angle).to_radians() }
