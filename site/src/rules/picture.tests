import ./samples { box, sawn, sawn_in_two }

fn only_picture(pavers: [SawnPaver], kerf: Kerf = 3) -> Picture {
  [picture] = pictures(pavers, kerf) else panic("they should be alike")
  picture
}

fn corners(picture: Picture) -> List<List<(Int, Int)>> {
  picture.shapes.map(shape => shape.map(mark => (Int(mark.x), Int(mark.y))))
}

fn slant(top: Int, bottom: Int) -> List<(Int, Int)> { [(0, 0), (top, 0), (bottom, 100), (0, 100)] }

test "each corner goes where most pavers have it, though no one paver has them all" {
  pavers = [
    [(11, 0), (150, 0), (90, 100), (20, 100)],
    [(10, 0), (151, 0), (90, 100), (20, 100)],
    [(10, 0), (150, 0), (91, 100), (20, 100)],
  ].map(shape => sawn(shape))
  expect corners(only_picture(pavers)) == [[(10, 0), (150, 0), (90, 100), (20, 100)]]
}

test "a tie keeps more stone, whichever paver comes first" {
  (one, other) = each((35, 36), (36, 35))
  picture = only_picture([one, other].map(left => sawn(box(left, 0, left + 129, 100))))
  expect corners(picture) == [box(35, 0, 165, 100)]
}

test "a tie that's level on stone too goes to the earlier paver" {
  (one, other) = each((40, 41), (41, 40))
  picture = only_picture([one, other].map(tip => sawn([(0, 0), (90, 0), (tip, 100)])))
  expect corners(picture) == [[(0, 0), (90, 0), (one, 100)]]
}

// Two ends of a block, with this much of its length between them.
fn parted(left: Int, gap: Int) -> SawnPaver {
  sawn_in_two(box(0, 0, left, 100), box(left + gap, 0, 200, 100))
}

test "the saw goes between the pieces that are drawn" {
  picture = only_picture([parted(97, 4), parted(98, 4)])
  expect corners(picture) == [box(0, 0, 98, 100), box(101, 0, 200, 100)]
  expect picture.strip.map(strip => (strip.near, strip.far)) == (98_000, 101_000)
}

test "where a tie would leave no room for the saw, one of the pavers is drawn" {
  expect corners(only_picture([parted(97, 3), parted(98, 3)]))
    == [box(0, 0, 97, 100), box(100, 0, 200, 100)]
  expect corners(only_picture([parted(97, 4), parted(98, 4)], kerf: 4))
    == [box(0, 0, 97, 100), box(101, 0, 200, 100)]
}

// The usual corners are 98 and 100 at the top, and 97 and 101 at the bottom.
test "the paver that's drawn instead has the most corners in their usual places" {
  pavers = [((97, 98), (100, 101)), ((98, 97), (101, 101))].map(((left, right)) => {
    sawn_in_two(slant(left.0, left.1), [(right.0, 0), (200, 0), (200, 100), (right.1, 100)])
  })

  other = sawn_in_two(slant(97, 97), box(100, 0, 200, 100))
  picture = only_picture([pavers[0], pavers[1], pavers[1], other])
  expect corners(picture) == [slant(98, 97), box(101, 0, 200, 100)]
}

test "a shared picture has a dot that only one of its pavers needs" {
  first = [(0, 0), (200, 21), (200, 80), (0, 100)]
  second = [(0, 0), (182, 21), (200, 22), (200, 80), (0, 100)]
  expect only_picture([sawn(first)]).dots(0).is_empty()
  shared = only_picture([sawn(first, 1), sawn(second, 2)])
  expect corners(shared) == [first] and shared.dots(0) == [geometry.point(200, 21)]
}

test "three or more numbers in a row make a range, and two don't" {
  pavers = [1, 2, 3, 5, 7, 8, 10, 11, 12, 13].map(number => sawn(slant(120, 100), number))
  expect only_picture(pavers).numbers() == ["1–3", "5", "7", "8", "10–13"]
}

test "pairs are listed one by one, in the order of the picture's shapes" {
  (left, right) = (box(0, 0, 120, 100), box(150, 0, 200, 100))
  picture = only_picture([
    sawn_in_two(left, right, (1, 9)),
    sawn_in_two(left, right, (2, 8)),
    sawn_in_two(right, left, (7, 3)),
  ])
  expect picture.numbers() == ["1 + 9", "2 + 8", "3 + 7"]
}

fn slivers_named(lengths: [Int]) -> List<Text> {
  only_picture(List.filled_by(lengths.size, i => sawn(box(0, 0, lengths[i], 100), i + 1)))
    .slivers_to_name()
}

test "slivers are named only where they share a shape with pieces that aren't" {
  expect slivers_named([29, 30, 29, 29, 29]) == ["1", "3–5"]
  expect slivers_named([28, 29]).is_empty() and slivers_named([30, 31]).is_empty()
  pavers = [
    sawn_in_two(box(0, 0, 30, 100), box(180, 0, 200, 100), (1, 8)),
    sawn_in_two(box(0, 0, 29, 100), box(180, 0, 200, 100), (3, 5)),
  ]
  expect only_picture(pavers).slivers_to_name() == ["3", "5", "8"]
}
