import ./cutting { cutting_list }
import ./design { Design, SliverLimit }
import ./drawn { Choices }
import ./geometry { Point, around, point }
import ./piece { Piece }
import ./plan { Plan }

// How much stone a tape lies on, when it's held square across the x axis.
fn tape_reading(shape: [Point], x: F64) -> F64 {
  var crossings = List<F64>()
  for i, from in shape {
    to = around(shape, i + 1)
    if (from.x < x) != (to.x < x) {
      crossings.push(from.mix(to, (x - from.x) / (to.x - from.x)).y)
    }
  }

  crossings.sort_with((a, b) => a < b)
  crossings.chunks(2).list().sum(pair => pair[1] - pair[0])
}

// The tape is held this close to each side of every millimetre, and may misread by that much.
const hair = 1e-9
const misreading = 2e-6

// The ticket's rule, done slowly. It's in whole millimetres, rounded down.
fn taped_waist(piece: Piece) -> Int? {
  across = piece.marks.map(mark => mark.point())
  var waists = List<Int>()
  for shape in [across, across.map(corner => point(corner.y, corner.x))] {
    bounds = geometry.Bounds.of(shape)
    var widths = List<F64>()
    for x in bounds.left.to_int_clamped()..=bounds.right.to_int_clamped() {
      widths.extend([tape_reading(shape, F64(x) - hair), tape_reading(shape, F64(x) + hair)])
    }

    widest = widths.max() else 0.0
    for i, width in widths {
      wider = width + 3.0 - misreading
      if wider > widest { continue }
      if widths[..i].any(other => other >= wider) and widths[i..].any(other => other >= wider) {
        waists.push((width + misreading).floor().to_int_clamped())
      }
    }
  }

  waists.min()
}

test "a drawn patio's slivers are the pieces that are thin all over, or at a waist" (
  choices: Choices,
  limit: SliverLimit,
) {
  set_time_limit(4m)
  design = choices.design()
  for sliver_limit in [limit, 50] {
    plan = Plan(Design { ..design, sliver_limit })
    cuts = cutting_list(plan).flat_map(paver => paver.cuts())
    for cut in cuts {
      is_thin_all_over = cut.piece.thickness() < F64(sliver_limit)
      expect cut.is_sliver
        == (is_thin_all_over or taped_waist(cut.piece) is some(waist) and waist < sliver_limit)
    }

    expect plan.slivers() == cuts.count(cut => cut.is_sliver)
  }
}
