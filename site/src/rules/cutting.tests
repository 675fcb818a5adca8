import ./design { Design }
import ./geometry
import ./patios { kidney, peanut }

test "the cutting list and the whole pavers account for every piece and paver" {
  plan = Plan(Design { ..peanut(), wall: 600 })
  sawn = cutting_list(plan)
  cuts = sawn.flat_map(paver => paver.cuts())
  pieces = plan.field.pieces + plan.border.pieces
  whole = pieces.count(piece => piece.is_whole())
  expect whole + sawn.size == plan.paver_count()
  expect cuts.size == plan.cut_count() and whole + cuts.size == plan.piece_count()
  expect pieces.all(piece => piece.is_whole() or cuts.any(cut => cut.piece == piece))
  expect cuts.count(cut => cut.is_sliver) == plan.slivers()
  expect Set.of(cuts.map(cut => cut.name)).size == cuts.size
}

test "pieces are numbered in order round the patio" {
  cuts = cutting_list(Plan(kidney())).flat_map(paver => paver.cuts())
  places = Map.of(cuts, cut => (cut.name, geometry.centroid(cut.piece.ring())))
  for number in 1..150 {
    here = places.get("{number}") else panic("a number is missing")
    next = places.get("{number + 1}") else break
    expect geometry.distance(here, next) < 400.0
  }
}
