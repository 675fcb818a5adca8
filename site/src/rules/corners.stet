// Which of a piece's marks are its corners. Marks are whole millimetres, so rounding can put one
// just off a straight cut, or fold a sharp point into a tail with no width.
import ./geometry { around, distance_to_side, turns_of }
import ./piece { Format, Mark, shape_of }

pub fn corners_among(marks: [Mark], format: Format) -> List<Mark> {
  claim every corner in result { marks.has(corner) }

  turns = turns_among(marks)

  // A cut that only grazes a side is still one cut, if it's straight.
  whole_cuts = straightened(turns, List.filled_by(turns.size, i => keeps_a_side(turns, i, format)))
  cuts = straightened(whole_cuts, whole_cuts.map(mark => is_on_a_side(mark, format)))
  corners = turns_among(cuts)

  // A piece that's barely a millimetre wide would have nothing left to draw.
  if corners.size < 3 { marks } else { corners }
}

// A piece has no mark twice, so each turn is just one of them.
fn turns_among(marks: [Mark]) -> List<Mark> {
  claim every turn in result { marks.has(turn) }

  turns = turns_of(shape_of(marks))
  marks.filter(mark => turns.has(mark.point()))
}

// Leaves out the marks between two ends, wherever they're all within 1 mm of the line between them.
fn straightened(marks: [Mark], is_end: [Bool]) -> List<Mark> {
  claim every kept in result { marks.has(kept) }

  if not is_end.has(true) { return marks }
  var kept = List<Mark>()
  for i, mark in marks {
    var from: Int = i, to: Int = i
    while not around(is_end, from) { from -= 1 }
    while not around(is_end, to) { to += 1 }
    if is_end[i] or not is_straight(marks, from, to) { kept.push(mark) }
  }

  kept
}

// The millionth is for a mark that's just 1 mm off a slanting line.
fn is_straight(marks: [Mark], from: Int, to: Int) -> Bool {
  (start, end) = (around(marks, from).point(), around(marks, to).point())
  List
    .filled_by(to - from, step => around(marks, from + step).point())
    .all(spot => distance_to_side(start, end, spot) < 1.000001)
}

// Whether the piece runs along one of its paver's sides, to this mark or from it.
fn keeps_a_side(marks: [Mark], position: Int, format: Format) -> Bool {
  [-1, 1].any(step => {
    format.has_side_through(marks[position].point(), around(marks, position + step).point())
  })
}

pub fn is_on_a_side(mark: Mark, format: Format) -> Bool {
  mark.x == 0 or mark.x == format.length or mark.y == 0 or mark.y == format.width
}
