// Which pavers are cut so alike that one setting of the saw does for them all.
import ./clearance { on_shared_paver }
import ./corners { corners_among, is_on_a_side }
import ./cutting { Cut, SawnPaver }
import ./piece { Mark }

// One of a paver's pieces where it lies on the paver. `marks` are its whole outline, and `corners`
// are those that it's compared and drawn by, in order.
pub data Part { cut: Cut, marks: List<Mark>, corners: List<Mark> }

// A paver's pieces as they're drawn. `place` is where it comes in its list.
pub data Tracing { place: Size, parts: List<Part> }

// Pavers that are all alike. Their parts, and the corners of each, come in matching order.
pub type Lot = List<Tracing>

// The corners pair off, and none is over 1 mm from its match.
pub spec fn pair_off(corners: [Mark], others: [Mark]) -> Bool {
  corners.size == others.size and every i, a in corners {
    (a.x - others[i].x) * (a.x - others[i].x) + (a.y - others[i].y) * (a.y - others[i].y) <= 1
  }
}

pub spec fn Tracing.is_like(self, other: Tracing) -> Bool {
  @parts.size == other.parts.size
    and every i, part in @parts { pair_off(part.corners, other.parts[i].corners) }
}

pub spec fn Tracing.keeps_to_the_sides(self) -> Bool {
  every part in @parts {
    every corner in part.corners {
      corner.x == 0
        or corner.y == 0
        or corner.x == part.cut.piece.format.length
        or corner.y == part.cut.piece.format.width
    }
  }
}

pub spec fn are_all_alike(lot: [Tracing]) -> Bool {
  lot.size >= 1 and every one in lot {
    (lot.size == 1 or one.keeps_to_the_sides()) and every other in lot { one.is_like(other) }
  }
}

spec fn Part.is_same_as(self, other: Part) -> Bool {
  identical(@cut, other.cut) and @marks == other.marks and is_permutation(@corners, other.corners)
}

// The same pieces with the same corners, in any order. So nothing has been turned or mirrored.
spec fn are_same(parts: [Part], others: [Part]) -> Bool {
  parts.size == others.size
    and (parts.size == 1 and parts[0].is_same_as(others[0])
      or parts.size == 2 and parts[0].is_same_as(others[0]) and parts[1].is_same_as(others[1])
      or parts.size == 2 and parts[0].is_same_as(others[1]) and parts[1].is_same_as(others[0]))
}

pub spec fn Tracing.is_from(self, pavers: [SawnPaver]) -> Bool {
  @place < pavers.size and are_same(@parts, parts_of(pavers[@place]))
}

// Puts each paver in the first lot that can take it, or else starts another.
pub fn lots(pavers: [SawnPaver]) -> List<Lot> {
  claim every place in 0..pavers.size {
    result.sum(lot => lot.count(tracing => tracing.place == place)) == 1
  }

  claim result.sum(lot => lot.size) == pavers.size
  claim every lot in result { are_all_alike(lot) }
  claim every lot in result {
    every tracing in lot { tracing.is_from(pavers) }
  }

  var found = List<Lot>()

  // Only these lots can take another paver.
  var open = List<Size>()
  for place, paver in pavers {
    invariant every i in 0..pavers.size {
      found.sum(lot => lot.count(it => it.place == i)) == if i < place { 1 } else { 0 }
    }

    invariant found.sum(lot => lot.size) == place
    invariant every lot in found { are_all_alike(lot) }
    invariant every lot in found {
      every it in lot { it.is_from(pavers) }
    }

    invariant every index in open { index < found.size and found[index][0].keeps_to_the_sides() }

    tracing = Tracing { place, parts: parts_of(paver) }
    if not tracing.has_corners_on_the_sides() {
      found.push([tracing])
    } else if find_lot(found, open, tracing) is some((index, lined_up)) {
      found[index].push(lined_up)
    } else {
      open.push(found.size)
      found.push([tracing])
    }
  }

  found
}

fn find_lot(found: [Lot], open: [Size], tracing: Tracing) -> (Size, Tracing)? {
  claim if result is some((index, lined_up)) {
    open.has(index)
      and lined_up.place == tracing.place
      and are_same(lined_up.parts, tracing.parts)
      and every other in found[index] { other.is_like(lined_up) }
  }

  for index in open {
    lined_up = tracing.lined_up_with(found[index][0]) else continue
    if found[index].all(other => other.matches(lined_up)) { return (index, lined_up) }
  }

  none
}

fn parts_of(paver: SawnPaver) -> List<Part> {
  // The parts are the paver's own pieces, and their marks and corners are where those lie on it.
  claim identical(result.map(part => part.cut), paver.cuts())
  claim result[0].marks == paver.first.piece.marks
  claim if paver.second is some((second, between)) {
    result[1].marks.size == second.piece.marks.size and every i, mark in result[1].marks {
      on_shared_paver(between, second.piece, second.piece.marks[i]) == (mark.x, mark.y)
    }
  }

  claim every corner in result[0].corners { paver.first.piece.marks.has(corner) }
  claim if paver.second is some((second, between)) {
    every corner in result[1].corners {
      any mark in second.piece.marks {
        on_shared_paver(between, second.piece, mark) == (corner.x, corner.y)
      }
    }
  }

  first = Part(paver.first, paver.first.piece.marks)
  (cut, strip) = paver.second else return [first]
  marks = cut.piece.marks.map(mark => strip.place(cut.piece, mark))
  [first, Part(cut, marks)]
}

fn Part.new(cut: Cut, marks: [Mark]) -> Part {
  Part { cut, marks, corners: corners_among(marks, cut.piece.format) }
}

// A curved cut has corners away from the paver's sides, and so keeps its own picture.
fn Tracing.has_corners_on_the_sides(self) -> Bool {
  claim result == @keeps_to_the_sides()

  @parts.all(part => part.corners.all(corner => is_on_a_side(corner, part.cut.piece.format)))
}

// The same drawing, with its parts and corners in the order of another's. Nothing is moved.
fn Tracing.lined_up_with(self, model: Tracing) -> Tracing? {
  claim if result is some(it) { it.place == @place and are_same(it.parts, @parts) }

  parts: List<Part> = match (@parts[..], model.parts[..]) {
    ([only], [other]) => [try only.lined_up_with(other)]
    ([first, second], [one, other]) => if first.lined_up_with(one) is some(part) {
      [part, try second.lined_up_with(other)]
    } else {
      [try second.lined_up_with(one), try first.lined_up_with(other)]
    }
    else => return none
  }

  Tracing { place: @place, parts }
}

fn Part.lined_up_with(self, model: Part) -> Part? {
  claim if result is some(part) { part.is_same_as(self) }

  if @corners.size != model.corners.size { return none }
  for start, corner in @corners {
    if not is_near(corner, model.corners[0]) { continue }
    corners = @corners[start..] + @corners[..start]
    if are_near(corners, model.corners) { return Part { ..self, corners } }
  }

  none
}

fn Tracing.matches(self, other: Tracing) -> Bool {
  claim result == @is_like(other)

  if @parts.size != other.parts.size { return false }
  for i, part in @parts {
    if not are_near(part.corners, other.parts[i].corners) { return false }
  }

  true
}

fn are_near(corners: [Mark], others: [Mark]) -> Bool {
  claim result == pair_off(corners, others)

  if corners.size != others.size { return false }
  for i, corner in corners {
    if not is_near(corner, others[i]) { return false }
  }

  true
}

// Marks are whole millimetres, so one that's within 1 mm is at most a step along or across.
fn is_near(a: Mark, b: Mark) -> Bool { (a.x - b.x).abs() + (a.y - b.y).abs() <= 1 }
