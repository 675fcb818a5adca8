// Which pavers are cut so alike that one setting of the saw does for them all.
import ./cutting { Cut, SawnPaver }
import ./geometry { around }
import ./piece { Format, Mark }

// One of a paver's pieces, with its corners in order where it lies on the paver.
pub data Part { cut: Cut, corners: List<Mark> }

// A paver's pieces as they're drawn. `place` is where it comes in its list.
pub data Tracing { place: Size, parts: List<Part> }

// Pavers that are all alike. Their parts, and the corners of each, come in matching order.
pub type Lot = List<Tracing>

// Puts each paver in the first lot that can take it, or else starts another.
pub fn lots(pavers: [SawnPaver]) -> List<Lot> {
  var found = List<Lot>()

  // Only these lots can take another paver.
  var open = List<Size>()
  for place, paver in pavers {
    tracing = Tracing { place, parts: parts_of(paver) }
    if not tracing.is_cut_straight() {
      found.push([tracing])
    } else if find_lot(found, open, tracing) is some((index, lined_up)) {
      found[index].push(lined_up)
    } else {
      open.push(found.size)
      found.push([tracing])
    }
  }

  found
}

fn find_lot(found: [Lot], open: [Size], tracing: Tracing) -> (Size, Tracing)? {
  for index in open {
    lined_up = tracing.lined_up_with(found[index][0]) else continue
    if found[index].all(other => other.matches(lined_up)) { return (index, lined_up) }
  }

  none
}

fn parts_of(paver: SawnPaver) -> List<Part> {
  first = Part { cut: paver.first, corners: corners_among(paver.first.piece.marks) }
  (cut, strip) = paver.second else return [first]
  marks = cut.piece.marks.map(mark => strip.place(cut.piece, mark))
  [first, Part { cut, corners: corners_among(marks) }]
}

fn corners_among(marks: [Mark]) -> List<Mark> {
  var corners = List<Mark>()
  for i, mark in marks {
    if not is_on_the_way(around(marks, i - 1), mark, around(marks, i + 1)) { corners.push(mark) }
  }

  corners
}

fn is_on_the_way(from: Mark, spot: Mark, to: Mark) -> Bool {
  (in_x, in_y, out_x, out_y) = (spot.x - from.x, spot.y - from.y, to.x - spot.x, to.y - spot.y)
  in_x * out_y == in_y * out_x and in_x * out_x + in_y * out_y > 0
}

// Each cut runs from one of the paver's sides to another.
fn Tracing.is_cut_straight(self) -> Bool {
  @parts.all(part => part.corners.all(corner => is_on_a_side(corner, part.cut.piece.format)))
}

fn is_on_a_side(mark: Mark, format: Format) -> Bool {
  mark.x == 0 or mark.x == format.length or mark.y == 0 or mark.y == format.width
}

// The same drawing, with its parts and corners in the order of another's. Nothing is moved.
fn Tracing.lined_up_with(self, model: Tracing) -> Tracing? {
  parts: List<Part> = match (@parts[..], model.parts[..]) {
    ([only], [other]) => [try only.lined_up_with(other)]
    ([first, second], [one, other]) => if first.lined_up_with(one) is some(part) {
      [part, try second.lined_up_with(other)]
    } else {
      [try second.lined_up_with(one), try first.lined_up_with(other)]
    }
    else => return none
  }

  Tracing { place: @place, parts }
}

fn Part.lined_up_with(self, model: Part) -> Part? {
  if @corners.size != model.corners.size { return none }
  for start, corner in @corners {
    if not is_near(corner, model.corners[0]) { continue }
    corners = @corners[start..] + @corners[..start]
    if are_near(corners, model.corners) { return Part { cut: @cut, corners } }
  }

  none
}

fn Tracing.matches(self, other: Tracing) -> Bool {
  if @parts.size != other.parts.size { return false }
  for i, part in @parts {
    if not are_near(part.corners, other.parts[i].corners) { return false }
  }

  true
}

fn are_near(corners: [Mark], others: [Mark]) -> Bool {
  if corners.size != others.size { return false }
  for i, corner in corners {
    if not is_near(corner, others[i]) { return false }
  }

  true
}

// Marks are whole millimetres, so one that's within 1 mm is at most a step along or across.
fn is_near(a: Mark, b: Mark) -> Bool { (a.x - b.x).abs() + (a.y - b.y).abs() <= 1 }
