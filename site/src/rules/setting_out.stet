// How to get the plan onto the ground. Everything is measured from two string lines, which touch
// the patio's left and top.
import ./design { Design }
import ./geometry { Bounds, Point, around, distance, point }
import ./piece { Piece }
import ./plan { Plan }

// Pegs are about this far apart, or further on a patio that would need too many.
const peg_spacing = 600.0
const most_even_pegs = 24.0

// Bends get more pegs, until a string from each to the next is within this far of the edge.
const string_slack = 35.0

// Places for pegs along the patio's edge, clockwise from where the border starts. There's also one
// wherever the edge meets the wall.
pub fn pegs(design: Design) -> List<Point> {
  curve = design.outline.curve()
  wall = design.wall.map(level => F64(level)) else -F64.infinity()
  length = geometry.perimeter(curve)
  spacing = length / min((length / peg_spacing).round(), most_even_pegs)
  var edge = List<Point>(), pegged = List<Int>(), walked = 0.0, due = 0.0
  for i, from in curve {
    to = around(curve, i + 1)
    if walked >= due {
      if from.y > wall + spacing / 4.0 { pegged.push(edge.size) }
      due += spacing
    }

    if from.y > wall { edge.push(from) }
    if (from.y > wall) != (to.y > wall) {
      pegged.push(edge.size)
      edge.push(from.mix(to, (wall - from.y) / (to.y - from.y)))
    }

    walked += distance(from, to)
  }

  geometry.landmarks(edge, pegged, string_slack).map(position => edge[position])
}

// The whole paver that's nearest the middle. Laying it first fixes the pattern's shift.
pub fn first_paver(plan: Plan) -> Piece? {
  middle = plan.bounds().middle()
  plan.field.pieces
    .filter(piece => piece.is_whole())
    .min_by(piece => distance(piece.pose.origin, middle))
}

// How far a place is across from the left string line, and down from the top one.
pub fn measure(place: Point, strings: Bounds) -> (Int, Int) {
  offset = (place - point(strings.left, strings.top)).map(F64.round)
  (offset.x.to_int_clamped(), offset.y.to_int_clamped())
}
