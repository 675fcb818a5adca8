import ./design { Design }
import ./geometry { centroid, distance }
import ./order { Material, Supplies }
import ./patios { circle, half_circle, kidney, uncured }
import ./pattern { Shift }
import ./piece { Format }
import ./plan { Plan }
import ./samples { box, laid_at }

fn whole_at(x: F64, y: F64) -> Piece { laid_at(x, y, box(0, 0, 200, 100)) }

// The left, top, right and bottom of each piece once the cut-backs have been made.
fn boxes(laid: [Piece], cure: Cure) -> List<List<F64>> {
  Layout(laid, cure, 30).pieces.map(piece => {
    Bounds { left, top, right, bottom } = Bounds.of(piece.ring())
    [left, top, right, bottom]
  })
}

test "a sliver is cured unless it's Off, and the other pieces stay as they were" {
  laid = [
    whole_at(406, 0), laid_at(0, 0, box(180, 0, 200, 100)), whole_at(0, 500), whole_at(203, 0),
  ]
  expect Layout(laid, :off, 30) == Layout { pieces: laid, cut_backs: [] }
  cure = each(Cure.slivers, Cure.small_pieces)
  expect boxes(laid, cure)
    == [[406, 0, 606, 100], [180, 0, 303, 100], [306, 0, 403, 100], [0, 500, 200, 600]]
  layout = Layout(laid, cure, 30)
  expect layout.pieces[0] == laid[0] and layout.pieces[3] == laid[2]
  expect layout.cut_backs.map(it => (it.joined, it.rest)) == [(1, some(2))]
  expect Layout([], cure, 30).pieces.is_empty()
}

test "a small piece is under a quarter of a paver, and is cured only if that's chosen" {
  for (width, cure, count) in [
    (49, Cure.slivers, 0),
    (49, :small_pieces, 1),
    (50, :small_pieces, 0),
  ] {
    laid = [laid_at(0, 0, box(200 - width, 0, 200, 100)), whole_at(203, 0)]
    expect Layout(laid, cure, 30).cut_backs.size == count
  }
}

test "no cure leaves a sliver, and only a sliver's may leave a small piece" {
  for (width, rest, count) in [(20, 29, 0), (20, 30, 1), (40, 49, 0), (40, 50, 1)] {
    laid = [
      laid_at(0, 0, box(200 - width, 0, 200, 100)),
      laid_at(203, 0, box(0, 0, 103 + rest, 100)),
    ]
    expect Layout(laid, :small_pieces, 30).cut_backs.size == count
  }
}

test "two slivers can make one piece" {
  laid = [laid_at(0, 0, box(180, 0, 200, 100)), laid_at(203, 0, box(0, 0, 10, 100))]
  expect boxes(laid, :slivers) == [[180, 0, 213, 100]]
  expect Layout(laid, :slivers, 30).cut_backs.map(it => it.rest) == [none]
  expect Layout(laid, :slivers, 34).cut_backs.is_empty()
}

test "a neighbour goes to a sliver before a small piece, and then in reading order" {
  (left, right) = (laid_at(0, 0, box(180, 0, 200, 100)), laid_at(406, 0, box(0, 0, 20, 100)))
  small = laid_at(0, 0, box(160, 0, 200, 100))
  expect boxes([small, whole_at(203, 0), right], :small_pieces)
    == [[160, 0, 200, 100], [303, 0, 426, 100], [203, 0, 300, 100]]
  expect boxes([right, whole_at(203, 0), left], :slivers)
    == [[406, 0, 426, 100], [180, 0, 303, 100], [306, 0, 403, 100]]
}

// A straight edge cuts a sliver off a square paver's corner. The neighbours on its right and below
// it reach this far from their joints with it.
fn corner_between(right: Int, below: Int) -> List<F64> {
  square = Format { length: 200, width: 200 }
  laid = [
    laid_at(0, 0, [(200, 170), (200, 200), (170, 200)], square),
    laid_at(0, 203, [(167, 0), (200, 0), (200, below), (167 - below, below)], square),
    laid_at(203, 0, [(0, 167), (right, 167 - right), (right, 200), (0, 200)], square),
  ]

  boxes(laid, :slivers)[0]
}

test "the way that's taken has the largest smallest piece, or else is first in reading order" {
  expect corner_between(50, 60) == [107, 170, 200, 263]
  expect corner_between(60, 50) == [170, 107, 263, 200]
  expect corner_between(60, 60) == [170, 107, 263, 200]
}

// The rest are whole plans, with their cut-backs made.

fn curing_slivers(design: Design) -> Design { Design { ..design, cut_back: :slivers } }

// The cut-backs, the slivers and the cut pieces.
fn counts(plan: Plan) -> (Int, Int, Int) { (plan.cut_backs.size, plan.slivers(), plan.cut_count()) }

fn slivers_of(pieces: [Piece]) -> List<Piece> { pieces.filter(piece => piece.is_sliver(30)) }

// As it's marked on its paver, with the longer side first.
fn size_of(piece: Piece) -> (F64, F64) {
  bounds = Bounds.of(piece.shape())
  (max(bounds.width(), bounds.height()), min(bounds.width(), bounds.height()))
}

test "22 cut-backs leave the kidney two strips that are as long as a paver" {
  plan = Plan(curing_slivers(kidney()))
  expect counts(uncured(kidney())) == (0, 24, 222) and counts(plan) == (22, 2, 224)
  strips = slivers_of(plan.field.pieces).map(piece => (size_of(piece).0, piece.thickness().floor()))
  expect strips.sorted_by(strip => strip.1) == [(200.0, 23.0), (200.0, 29.0)]
}

test "the shifted kidney keeps its border, edging and sub-base, whatever is cut back" {
  design = Design { ..kidney(), shift: Shift { along: 1, across: -53 } }
  plans = Cure.all.map(cut_back => Plan(Design { ..design, cut_back }))
  expect plans.map(plan => counts(plan)) == [(0, 6, 209), (6, 0, 209), (18, 0, 212)]
  expect plans.map(plan => plan.small_pieces()) == [19, 19, 7]
  for plan in plans {
    expect plan.border == plans[0].border
    for material in [Material.edging, Material.spikes, Material.sub_base] {
      expect material.purchase(plan, Supplies {}) == material.purchase(plans[0], Supplies {})
    }
  }
}

test "each sliver along a wall takes half of the whole paver below it, with one straight cut each" {
  design = Design {
    ..curing_slivers(half_circle()),
    bond: :brick,
    angle: 90,
    course: :bare,
    shift: Shift { along: 105 },
  }

  (before, plan) = (uncured(design), Plan(design))
  expect counts(before) == (0, 18, 66) and counts(plan) == (16, 2, 81)
  strips = slivers_of(before.field.pieces).filter(piece => piece.area() == 20.0 * 100.0)
  expect strips.size == 14
  for strip in strips {
    found = plan.cut_backs.first_where(it => {
      geometry.encloses(plan.field.pieces[it.joined].ring(), centroid(strip.ring()))
    }) else panic("a strip wasn't cured")

    pieces = [found.joined, found.rest else panic("nothing stays")].map(i => plan.field.pieces[i])
    expect pieces.map(piece => (size_of(piece), piece.area()))
      == [((123.0, 100.0), 12_300.0), ((100.0, 97.0), 9_700.0)]
    for piece in pieces {
      expect piece.format.face().count(corner => piece.marks.any(it => it.point() == corner)) == 2
    }
  }
}

test "strips that lie along a wall can't be cured" {
  design = Design {
    ..curing_slivers(half_circle()),
    bond: :brick,
    angle: 0,
    course: :bare,
    shift: Shift { across: 84 },
  }

  plan = Plan(design)
  expect uncured(design).slivers() == 21 and (plan.cut_backs.size, plan.slivers()) == (5, 16)
  expect plan.field.pieces.count(it => size_of(it) == (200.0, 20.0) and it.area() == 4000.0) == 14
}

test "of two slivers that need the same neighbour, just the first is cured" {
  (before, plan) = (uncured(circle()), Plan(curing_slivers(circle())))
  expect before.slivers() == 14 and (plan.cut_backs.size, plan.slivers()) == (11, 3)
  rivals = slivers_of(before.field.pieces).filter(piece => {
    middle = centroid(piece.ring())
    middle.x < 1500.0 < middle.y and [(100.0, 29.0), (21.0, 6.0)].has(size_of(piece))
  })

  [upper, lower] = rivals.sorted_by(piece => centroid(piece.ring()).y) else panic("there are two")
  expect not plan.field.pieces.has(upper) and plan.field.pieces.has(lower)
}

test "a sliver and the cut piece below it become one, and the border's sliver stays" {
  design = Design { ..curing_slivers(half_circle()), angle: 0, shift: Shift { along: 150 } }
  (before, plan) = (uncured(design), Plan(design))
  expect before.slivers() == 10 and (plan.cut_backs.size, plan.slivers()) == (7, 3)
  corner = geometry.point(230, 1560)
  found = plan.cut_backs.min_by(it => distance(it.seam.origin, corner)) else panic("no cut-backs")
  joined = plan.field.pieces[found.joined]
  expect found.rest is none and size_of(joined) == (130.0, 56.0)
  replaced = before.field.pieces.filter(it => geometry.encloses(joined.ring(), centroid(it.ring())))
  expect replaced.sorted_by(piece => piece.area()).map(piece => size_of(piece))
    == [(56.0, 27.0), (100.0, 55.0)]

  // It's 21.99 mm across.
  expect slivers_of(plan.border.pieces).map(piece => piece.thickness().round()) == [22.0]
}
