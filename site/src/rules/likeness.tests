import ./samples { box, sawn, sawn_in_two }

fn places(pavers: [SawnPaver]) -> List<List<Int>> {
  lots(pavers).map(lot => lot.map(tracing => Int(tracing.place)))
}

fn are_alike(one: [(Int, Int)], other: [(Int, Int)]) -> Bool {
  lots([sawn(one), sawn(other)]).size == 1
}

fn ends(lengths: [Int]) -> List<SawnPaver> { lengths.map(length => sawn(box(0, 0, length, 100))) }

test "corners may be 1 mm apart, but no more" {
  expect are_alike(box(0, 0, 120, 100), [(0, 0), (121, 0), (119, 100), (0, 100)])
  expect not are_alike(box(0, 0, 120, 100), [(0, 0), (120, 0), (122, 100), (0, 100)])
}

test "a millimetre along and another across is too far" {
  expect not are_alike([(0, 0), (199, 0), (0, 100)], [(0, 0), (200, 1), (0, 100)])
  expect are_alike([(0, 0), (200, 0), (0, 100)], [(0, 0), (200, 1), (0, 100)])
}

test "it doesn't matter where the corners start, or whether a straight edge has spots on it" {
  expect are_alike(
    [(0, 0), (120, 0), (100, 100), (0, 100)],
    [(110, 50), (100, 100), (0, 100), (0, 40), (0, 0), (120, 0), (115, 25)],
  )
}

test "a cut is straight if all of it is within 1 mm of the line between its ends" {
  end = box(0, 0, 120, 100)
  expect are_alike(end, [(0, 0), (120, 0), (121, 30), (119, 70), (120, 100), (0, 100)])

  // Each of these spots is within 1 mm of the line between its neighbours.
  bowed = [(0, 0), (120, 0), (121, 20), (122, 50), (121, 80), (120, 100), (0, 100)]
  expect not are_alike(end, bowed) and not are_alike(bowed, bowed)

  // These are 1 mm and 1.2 mm off the line.
  slant = [(0, 0), (80, 0), (0, 60)]
  expect are_alike(slant, [(0, 0), (80, 0), (43, 29), (0, 60)])
  expect not are_alike(slant, [(0, 0), (80, 0), (42, 30), (0, 60)])
}

test "a straight cut may graze a side, and either of a point's two cuts may be ragged" {
  expect are_alike(box(0, 1, 200, 100), [(0, 1), (100, 0), (200, 1), (200, 100), (0, 100)])
  expect are_alike([(0, 0), (90, 0), (40, 100)], [(0, 0), (90, 0), (66, 50), (40, 100), (21, 50)])
}

test "the tip of a tail is a corner only if the tail has some width" {
  end = box(0, 0, 120, 100)
  expect are_alike(end, [(0, 0), (140, 0), (130, 0), (120, 0), (120, 100), (0, 100)])
  expect not are_alike(end, [(0, 0), (140, 0), (120, 1), (120, 100), (0, 100)])
}

test "corners pair off, so a blunt tip isn't a sharp one" {
  expect not are_alike([(0, 0), (90, 0), (0, 100)], [(0, 0), (90, 0), (1, 100), (0, 100)])
}

test "a curved cut keeps its own picture, even beside its twin" {
  curved = [(0, 0), (120, 0), (122, 50), (120, 100), (0, 100)]
  expect not are_alike(curved, curved)
  (on_side, off_side) = ([(0, 0), (90, 0), (40, 100)], [(0, 0), (90, 0), (40, 99)])
  expect not are_alike(on_side, off_side) and not are_alike(off_side, on_side)
}

test "a paver isn't turned or mirrored to match" {
  slant = [(0, 0), (120, 0), (100, 100), (0, 100)]
  expect not are_alike(slant, [(200, 100), (80, 100), (100, 0), (200, 0)])
  expect not are_alike(slant, [(0, 0), (100, 0), (120, 100), (0, 100)])
}

test "a paver joins the first lot in which it's alike to all" {
  expect places(ends([121, 120, 122, 121, 123, 122])) == [[0, 1, 3], [2, 4, 5]]
  expect places(ends([120, 122, 121])) == [[0, 2], [1]]
  expect places([]).is_empty()
}

test "shared pavers are alike only if both pieces are" {
  left = box(0, 0, 120, 100)
  expect places([
    sawn_in_two(left, box(150, 0, 200, 100)),
    sawn(left),
    sawn_in_two(left, box(152, 0, 200, 100)),
    sawn_in_two(left, box(0, 0, 51, 100), turns_second: true),
  ]) == [[0, 3], [1], [2]]
}

test "two pieces are matched by where they lie, whichever is the first" {
  (left, right) = (box(0, 0, 120, 100), box(150, 0, 200, 100))
  [lot] = lots([sawn_in_two(left, right, (1, 2)), sawn_in_two(right, left, (3, 4))])
    else panic("they should be alike")
  expect lot[1].parts.map(part => part.cut.name) == ["4", "3"]
}
