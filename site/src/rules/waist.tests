import ./cutting { cutting_list }
import ./design { Design, SliverLimit }
import ./drawn { Choices }
import ./piece { Piece }
import ./plan { Plan }
import ./samples { block, left_end, shaped, unmoved }

// A piece along one side of a block, which is this wide at each of these lengths.
fn strip(widths: [(Int, Int)]) -> Piece {
  shaped([(0, 0), (200, 0)] + widths.reversed()) else panic("that's too thin to be a piece")
}

test "a waist needs somewhere that's 3 mm wider on each side of it" {
  expect strip([(0, 32), (90, 29), (200, 32)]).waist() == 29
  expect strip([(0, 31), (90, 29), (200, 80)]).waist() is none
  expect strip([(0, 80), (90, 29), (200, 31)]).waist() is none

  // The wider places needn't be next to it, or at the ends.
  expect strip([(0, 9), (20, 40), (50, 21), (90, 20), (120, 21), (170, 23), (200, 1)]).waist() == 20
}

test "a point, a tapering tail and a bulge aren't waists" {
  for piece in [
    Piece.whole(block, unmoved),
    left_end(200, 0),
    strip([(0, 60), (60, 20), (120, 5), (170, 0)]),
    strip([(0, 2), (100, 60), (200, 2)]),
  ] {
    expect piece.waist() is none and not piece.is_sliver(50)
  }
}

test "the narrowest waist counts, even one that pinches to nothing" {
  expect strip([(0, 60), (50, 25), (100, 60), (150, 12), (200, 60)]).waist() == 12
  expect strip([(0, 60), (100, 0), (200, 60)]).waist() == 0
}

// The slanting side is at 10 1/3, 13 1/3 and 16 1/3 mm, so the widths are 32 2/3, 29 2/3 and 32
// 2/3.
test "widths that aren't whole millimetres are compared exactly, and then rounded down" {
  piece = shaped([(0, 10), (21, 17), (19, 49), (10, 43), (1, 43)]) else panic("too thin")
  expect piece.waist() == 29
}

test "a piece is a sliver once, whether it's thin all over, at a waist, or both" {
  waisted = strip([(0, 40), (90, 16), (200, 35)])
  expect [16, 17, 41].map(limit => plan.count_slivers([waisted], limit)) == [0, 1, 1]
}

// How much stone a tape lies on, when it's held square across the x axis.
fn tape_reading(shape: [Point], x: F64) -> F64 {
  var crossings = List<F64>()
  for i, from in shape {
    to = around(shape, i + 1)
    if (from.x < x) != (to.x < x) {
      crossings.push(from.mix(to, (x - from.x) / (to.x - from.x)).y)
    }
  }

  crossings.sort_with((a, b) => a < b)
  crossings.chunks(2).list().sum(pair => pair[1] - pair[0])
}

// The tape is held this close to each side of every millimetre, and may misread by that much.
const hair = 1e-9
const misreading = 2e-6

// README.md's rule for a waist, done slowly. It's in whole millimetres, rounded down.
fn taped_waist(piece: Piece) -> Int? {
  across = piece.marks.map(mark => mark.point())
  var waists = List<Int>()
  for shape in [across, across.map(corner => point(corner.y, corner.x))] {
    bounds = geometry.Bounds.of(shape)
    var widths = List<F64>()
    for x in bounds.left.to_int_clamped()..=bounds.right.to_int_clamped() {
      widths.extend([tape_reading(shape, F64(x) - hair), tape_reading(shape, F64(x) + hair)])
    }

    widest = widths.max() else 0.0
    for i, width in widths {
      wider = width + 3.0 - misreading
      if wider > widest { continue }
      if widths[..i].any(other => other >= wider) and widths[i..].any(other => other >= wider) {
        waists.push((width + misreading).floor().to_int_clamped())
      }
    }
  }

  waists.min()
}

test "a drawn patio's slivers are the pieces that are thin all over, or at a waist" (
  choices: Choices,
  limit: SliverLimit,
) {
  set_time_limit(4m)
  design = choices.design()
  for sliver_limit in [limit, 50] {
    plan = Plan(Design { ..design, sliver_limit })
    cuts = cutting_list(plan).flat_map(paver => paver.cuts())
    for cut in cuts {
      is_thin_all_over = cut.piece.thickness() < F64(sliver_limit)
      expect cut.is_sliver
        == (is_thin_all_over or taped_waist(cut.piece) is some(waist) and waist < sliver_limit)
    }

    expect plan.slivers() == cuts.count(cut => cut.is_sliver)
  }
}

type Across = Int where 0 <= it <= 100

// Both of its long sides are cut, and their bends needn't face each other.
test "a waist is what the tape would read" (
  lower: (Across, Across, Across),
  upper: (Across, Across, Across, Across),
  middle: Across,
) {
  piece = shaped([
    (0, lower.0 / 2),
    (50 + middle, lower.1 / 2),
    (200, lower.2 / 2),
    (200, 50 + upper.0 / 2),
    (130, 50 + upper.1 / 2),
    (70, 50 + upper.2 / 2),
    (0, 50 + upper.3 / 2),
  ]) else return

  expect piece.waist() == taped_waist(piece)
}
