// Endless laying patterns. Everything here is measured along and across the pattern's own rows.
import json { Json }
import ./geometry { Bounds, Point, Pose, point }
import ./piece { Format, joint }

pub table Bond | label: Str {
  brick        | "Brick"
  herringbone  | "Herringbone"
}

pub Bond is Json

// How far a pattern has been slid, in millimetres.
pub data Shift { along: Slide = 0, across: Slide = 0 }
pub Shift is Json

pub type Slide = Int where -5000 <= it <= 5000

pub fn Shift.near(offset: Point) -> Shift {
  Shift {
    along: offset.x.round().to_int_clamped(-5000, 5000),
    across: offset.y.round().to_int_clamped(-5000, 5000),
  }
}

pub fn Shift.offset(self) -> Point { point(F64(@along), F64(@across)) }

// A place for one paver. An upright one lies across the rows.
pub data Slot { row: Int, column: Int, is_upright: Bool = false }

pub data Pattern { bond: Bond, format: Format, shift: Shift }

// The room that a paver takes up with its joints.
fn Pattern.pitch(self) -> Point {
  point(F64(@format.length + joint), F64(@format.width + joint))
}

pub fn Pattern.window(self, slot: Slot) -> Bounds {
  Point { x: long, y: short } = @pitch()
  (row, column) = (F64(slot.row), F64(slot.column))
  start = match @bond {
    :brick => point((column + F64(slot.row.floor_mod(2)) / 2.0) * long, row * short)

    // Herringbone is a staircase of pairs, each a flat paver with an upright one at its end.
    :herringbone => point(short, short) * row + point(long, -long) * column
  }

  corner = start + @shift.offset()
  (length, width) = (F64(@format.length), F64(@format.width))
  if not slot.is_upright { return Bounds.of([corner, corner + point(length, width)]) }
  Bounds.of([
    corner + point(long, short - long),
    corner + point(long + width, short - long + length),
  ])
}

// How a paver lies in a slot.
pub fn Pattern.pose(self, slot: Slot) -> Pose { Pose.filling(@window(slot), slot.is_upright) }

// Every slot that overlaps these bounds.
pub fn Pattern.slots_in(self, bounds: Bounds) -> List<Slot> {
  Point { x: long, y: short } = @pitch()

  // A slot's row and column start somewhere in this box, if the slot is to reach the bounds.
  low = point(bounds.left - long - short, bounds.top - short) - @shift.offset()
  high = point(bounds.right, bounds.bottom + long) - @shift.offset()
  (rows, columns) = match @bond {
    :brick => (point(low.y, high.y) / short, point(low.x - long, high.x) / long)
    :herringbone => (
      point(low.x + low.y, high.x + high.y) / (2.0 * short),
      point(low.x - high.y, high.x - low.y) / (2.0 * long),
    )
  }

  var slots = List<Slot>()
  for row in rounded_up(rows.x)..rounded_up(rows.y) {
    for column in rounded_up(columns.x)..rounded_up(columns.y) {
      slots.push(Slot { row, column })
      if @bond == :herringbone { slots.push(Slot { row, column, is_upright: true }) }
    }
  }

  slots.filter(slot => @window(slot).overlaps(bounds))
}

fn rounded_up(value: F64) -> Int { value.ceil().to_int_clamped() }

// Two slides, at right angles to each other, that each put the pattern back as it was.
pub fn Pattern.repeats(self) -> (Point, Point) {
  Point { x: long, y: short } = @pitch()
  match @bond {
    :brick => (point(long, 0), point(0, 2.0 * short))
    :herringbone => (point(long, -long), point(short, short))
  }
}

// The shortest slide that has the same effect as this one.
pub fn Pattern.shortest(self, slide: Point) -> Point {
  (first, second) = @repeats()
  var rest = slide
  for repeat in [first, second] {
    rest -= repeat * (slide.dot(repeat) / repeat.length_squared()).round()
  }

  rest
}
