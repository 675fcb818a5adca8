import test_tabs { css }
import ./helpers { open_sheet, point_in }
import ./rules/design { Design }
import ./rules/patios { circle, outline_through }
import ./rules/pattern { Bond, Shift }
import ./rules/piece { Format }

with test_tabs

test "pegs are measured from the wall and the left string line" {
  tab = open_sheet(Design { ..circle(), wall: 600 })
  rows = tab.texts(css(".pegs tbody td")).chunks(3).map(row => row.join(" "))
  expect rows[0] == "P1 0 900" and rows[2] == "P3 300 0" and rows[3] == "P4 2700 0"
  expect tab.texts(css(".overview .tag")).size == rows.size
}

test "the pegs are drawn where their table puts them" {
  tab = open_sheet(circle())
  for i, row in tab.texts(css(".pegs tbody td")).chunks(3) {
    peg = point_in(tab, ".overview svg > circle:nth-of-type({i + 1})", "cx", "cy")
    expect [row[1].to_float(), row[2].to_float()] == [some(peg.x.round()), some(peg.y.round())]
  }
}

test "a winding patio's table has every peg, though there are over a hundred" {
  set_time_limit(2m)
  handles = [
    (4559, -660), (2896, 2200), (5101, 2201), (3843, 3455), (2370, 5910), (1237, 2211),
    (-1031, 4969), (-1629, 6078), (-2024, 4242), (-3758, 2115), (-4567, 3445), (-6011, 1333),
    (-5618, -578), (-2376, 62), (-5224, -3625), (-2055, -2207), (-2991, -5570), (-512, -4737),
    (2236, -5476), (-381, -2232), (3347, -3745), (5728, -5138), (4153, -2114), (5853, -1149),
  ]
  format = Format { length: 300, width: 200 }
  tab = open_sheet(Design { outline: outline_through(handles), format, course: :bare })
  expect tab.count(css(".pegs tbody tr")) > 100
  expect tab.count(css(".pegs tbody tr")) == tab.count(css(".overview .tag"))
}

// Row 14 starts at 14 x 103 = 1442, and its eighth paver at 7 x 203 = 1421, before the shift.
test "the first paver's place includes the shift" {
  shift = Shift { along: 40, across: 25 }
  tab = open_sheet(Design { ..circle(), bond: :brick, angle: 0, shift })
  expect tab.has_text(
    css(".start"),
    "is 1461 mm across and 1467 mm down, and that long side ends 1661 mm across and 1467 mm down.",
  )
  expect tab.attribute(css(".first-paver"), "d") == "M1461 1467L1661 1467L1661 1567L1461 1567Z"
}

// Row 10 starts at 10 x 153 = 1530, and its eighth paver at 7 x 203 = 1421. It's 200 mm along.
test "a paver that's entered wider than it's long is set out by its long side" {
  format = Format { length: 150, width: 200 }
  tab = open_sheet(Design { ..circle(), bond: :brick, angle: 0, format })
  expect tab.has_text(css(".start"), "and that long side ends 1621 mm across and 1530 mm down.")
}

test "the two spots for the first paver are as far apart as the side that's named" {
  (length, width) = each((200, 100), (160, 200), (200, 200))
  format = Format { length, width }
  tab = open_sheet(Design { ..circle(), bond: each(Bond.all), course: :bare, format })
  text = tab.texts(css(".start"))[0]
  [x1, y1, x2, y2] =
    text.words().list().filter_map(word => word.to_float()) else panic("not two spots")
  side = if text.contains("long side") { max(length, width) } else { min(length, width) }
  expect (x2 - x1).hypot(y2 - y1).is_near(F64(side), 1.5)
}

test "the steps lay a border only if there is one" {
  step = "Lay the border clockwise from P1."
  expect open_sheet(circle()).is_visible(step)
  expect not open_sheet(Design { ..circle(), course: :bare }).is_visible(step)
}
