// Cuts pieces as a layer would, from nothing but their pictures' figures, and sees if they go in.
import ./border { Course }
import ./cutting { SawnPaver, cutting_list }
import ./design { Design }
import ./drawn { Choices, distance_to, distance_to_edge, distance_to_line, shapes_on }
import ./geometry { Point, Ring, around, distance }
import ./marking { measures }
import ./patios { circle }
import ./picture { Picture, pictures }
import ./piece { Format, shape_of }
import ./plan { Plan }
import ./samples { sawn }
import ./shapes { Shape }

// What a layer does with a length that neither starts at a corner nor looks to be in the middle of
// its side. One who centres it anyway works by eye, and cuts to any corner within 1 mm of a mark.
type Habit = places_it | ignores_it | centres_it

// What's left after straight cuts from mark to mark. Each mark is paired with where it's meant to
// be.
fn sawn_to(shape: [Point], dotted: [Point], format: Format, habit: Habit) -> Ring {
  face = format.face()
  var marks = (face + dotted).map(spot => (spot, spot))
  for measure in measures(shape, format) {
    half = measure.outward.perpendicular() * (F64(measure.length) / 2.0)
    ends = [measure.middle - half, measure.middle + half]
    slip = face[2] / 2.0 + measure.outward * face[2] / 2.0 - measure.middle
    if ends.any(end => face.any(corner => distance(corner, end) < 0.1)) {
      marks += ends.map(end => (end, end))
    } else if slip.length() < 0.6 or habit == :centres_it {
      marks += ends.map(end => (end, end + slip))
    } else if habit == :places_it {
      marks += ends.map(end => (end, end))
    }
  }

  if habit == :centres_it {
    return shape.filter(corner => marks.any(mark => distance(mark.1, corner) <= 1.0))
  }

  shape.filter_map(corner => marks.first_where(mark => distance(mark.0, corner) < 0.1)?.1)
}

// The furthest that a cut runs outside the piece, or some figure under 1 mm if that's all it is.
fn fullness(cut: [Point], piece: [Point]) -> F64 {
  var most = 0.0
  for i, from in cut {
    to = around(cut, i + 1)
    hugs_a_side = List
      .filled_by(piece.size, j => (piece[j], around(piece, j + 1)))
      .any(((a, b)) => distance_to_line(a, b, from) <= 1.0 and distance_to_line(a, b, to) <= 1.0)
    if hugs_a_side { continue }
    steps = (2.0 * distance(from, to)).to_int_clamped() + 1
    for step in 0..=steps {
      most = max(most, distance_to(piece, from.mix(to, F64(step) / F64(steps))))
    }
  }

  most
}

// The cut has to come near each of the `corners`, and wherever else the piece turns. Any other mark
// may be on a tail, which has no stone to lose.
fn expect_a_fit(shape: [Point], dotted: [Point], format: Format, piece: [Point], corners: [Point]) {
  for habit in Habit.all {
    cut = sawn_to(shape, dotted, format, habit)

    // The 2 mm is for cuts that go by the figures, and not by eye.
    if habit != :centres_it { expect fullness(cut, piece) <= 2.0 + 1e-9 }
    for i, mark in piece {
      turns = (around(piece, i - 1) - mark).cross(around(piece, i + 1) - mark) != 0.0
      if turns or corners.has(mark) { expect distance_to_edge(cut, mark) <= 6.0 }
    }
  }
}

// A paver that shares a picture still has its own, which is shown when it's picked.
fn expect_all_to_fit(pavers: [SawnPaver], design: Design) {
  format = design.paver()
  for paver in pavers {
    own = Picture.of(paver, design.kerf)
    for part, (_, piece) in shapes_on(paver) {
      expect_a_fit(shape_of(own.shapes[part]), own.dots(part), format, piece, piece)
    }
  }

  for it in pictures(pavers, design.kerf).filter(it => it.pavers.size > 1) {
    for part, marks in it.shapes {
      shape = shape_of(marks)
      dotted = it.dots(part)
      for paver in it.pavers {
        (_, piece) = shapes_on(pavers[paver.place])
            .first_where(((cut, _)) => cut.name == paver.parts[part].cut.name)
          else panic("no piece")
        expect_a_fit(shape, dotted, format, piece, shape_of(paver.parts[part].corners))
      }
    }
  }
}

fn check(design: Design) {
  pavers = cutting_list(Plan(design))
  for is_border in [false, true] {
    expect_all_to_fit(pavers.filter(paver => paver.is_border == is_border), design)
  }
}

test "no piece of a stock shape is over 2 mm too full or 6 mm short" {
  check(Design { outline: each(Shape.all).outline(), course: each(Course.all) })
}

test "no piece of a drawn patio is over 2 mm too full or 6 mm short" (choices: Choices) {
  set_time_limit(4m)
  check(choices.design())
}

// Patios seldom bring these together: a taper that's off centre, a hollow in its side, and pavers
// that differ by a millimetre.
type Nudge = Int where 0 <= it <= 1
type Hollow = Int where -6 <= it <= 6
data Taper { top: Nudge, bottom: Nudge, hollow: Hollow, is_near_the_end: Bool }

test "no taper is over 2 mm too full or 6 mm short, alone or in a lot" (tapers: List<Taper>) {
  pavers = List.filled_by(tapers.size, i => {
    Taper { top, bottom, hollow, is_near_the_end } = tapers[i]
    (x, y) = if is_near_the_end { (190, 19) } else { (100, 10) }
    sawn([(0, 0), (x, y + top + hollow), (200, 20 + top), (200, 80 - bottom), (0, 100)], i)
  })

  expect_all_to_fit(pavers, circle())
}
