import test_tabs { css, open_tab, wait }
import ./helpers {
  enter, figures, listed_pavers, listed_slivers, open_design, open_sheet, point_in, ring_in,
  whole_pavers_drawn,
}
import ./rules/cutting { cutting_list }
import ./rules/design { Design }
import ./rules/geometry { encloses }
import ./rules/patios { circle, kidney, outline_through }
import ./rules/pattern { Bond, Shift }
import ./rules/piece { Format }
import ./rules/plan { Plan }

with test_tabs

test "the sheet has the same figures, order and paving as the design" {
  tab = open_tab("/")
  for choice in ["Peanut", "Brick", "0°", "Stretcher"] { tab.click(choice) }
  enter(tab, "Sub-base (mm)", "150")
  shown =
    (figures(tab), tab.texts(css(".order td")), whole_pavers_drawn(tab), tab.count(css(".cut")))
  tab.click("Laying plan")
  expect not tab.is_visible("Peanut")
  expect shown
    == (figures(tab), tab.texts(css(".order td")), whole_pavers_drawn(tab), tab.count(css(".cut")))
  expect tab.is_visible("Brick at 0° with a stretcher border, in 200 × 100 mm pavers")
  expect tab.has_text(css(".assumptions"), "The sub-base is 150 mm deep")
}

test "the sheet states the job's own paver and allowances" {
  format = Format { length: 215, width: 65 }
  tab = open_sheet(Design { ..circle(), format, kerf: 5, sliver_limit: 20 })
  expect tab.is_visible("Herringbone at 45° with a soldier border, in 215 × 65 mm pavers")
  expect tab.texts(css(".assumptions li")) == [
    "Joints are 3 mm. A gap too narrow for a 5 mm piece is filled with sand.",
    "A sliver is a piece under 20 mm across, all over or at a waist. The saw cut is 5 mm.",
    "The sub-base is 100 mm deep at 2,100 kg/m³, and spreads 150 mm past the edging.",
    "The bed is 30 mm deep and the joints 60 mm, with sand at 1,700 kg/m³.",
    "The edging has a spike every 300 mm and at each end. There's none along a wall.",
  ]
}

test "pegs are measured from the wall and the left string line" {
  tab = open_sheet(Design { ..circle(), wall: 600 })
  rows = tab.texts(css(".pegs tbody td")).chunks(3).map(row => row.join(" "))
  expect rows[0] == "P1 0 900" and rows[2] == "P3 300 0" and rows[3] == "P4 2700 0"
  expect tab.texts(css(".overview .tag")).size == rows.size
}

// Row 14 starts at 14 x 103 = 1442, and its eighth paver at 7 x 203 = 1421, before the shift.
test "the first paver's place includes the shift" {
  shift = Shift { along: 40, across: 25 }
  tab = open_sheet(Design { ..circle(), bond: :brick, angle: 0, shift })
  expect tab.has_text(
    css(".start"),
    "is 1461 mm across and 1467 mm down, and that long side ends 1661 mm across and 1467 mm down.",
  )
  expect tab.attribute(css(".first-paver"), "d") == "M1461 1467L1661 1467L1661 1567L1461 1567Z"
}

// Row 10 starts at 10 x 153 = 1530, and its eighth paver at 7 x 203 = 1421. It's 200 mm along.
test "a paver that's entered wider than it's long is set out by its long side" {
  format = Format { length: 150, width: 200 }
  tab = open_sheet(Design { ..circle(), bond: :brick, angle: 0, format })
  expect tab.has_text(css(".start"), "and that long side ends 1621 mm across and 1530 mm down.")
}

test "the two spots for the first paver are as far apart as the side that's named" {
  (length, width) = each((200, 100), (160, 200), (200, 200))
  format = Format { length, width }
  tab = open_sheet(Design { ..circle(), bond: each(Bond.all), course: :bare, format })
  text = tab.texts(css(".start"))[0]
  [x1, y1, x2, y2] =
    text.words().list().filter_map(word => word.to_float()) else panic("not two spots")
  side = if text.contains("long side") { max(length, width) } else { min(length, width) }
  expect (x2 - x1).hypot(y2 - y1).is_near(F64(side), 1.5)
}

test "a saved job's sheet is the same whichever way round its paver was entered" {
  design = Design { ..circle(), bond: each(Bond.all), wall: 400 }
  [sheet, swapped] = [(200, 160), (160, 200)].map(((length, width)) => {
    tab = open_sheet(Design { ..design, format: Format { length, width } })
    (tab.screen(), tab.attribute(css(".first-paver"), "d"))
  }) else panic("there are two sheets")

  expect sheet == swapped
}

test "the customer's name is kept" {
  tab = open_sheet(circle())
  tab.type("Customer", "Mr Okafor")
  tab.reload()
  tab.click("Laying plan")
  expect tab.value("Customer") == "Mr Okafor"
}

test "a long name isn't cut short on paper" {
  set_time_limit(2m)
  tab = open_sheet(circle())
  tab.type("Customer", "Mr and Mrs Okafor-Williams, 14 Acacia Avenue")
  tab.set_printing(true)
  expect not tab.overflows_horizontally(css(".sheet > header *"))
}

// A4 is 703 pixels wide inside its margins.
test "none of the sheet's text is cut off on paper, whatever the name" {
  set_time_limit(3m)
  name = each("Okafor & Daughters ".repeat(12) + "Ltd", "W".repeat(150))
  tab = open_sheet(Design { ..circle(), wall: 100 })
  tab.type("Customer", name)
  tab.resize(703, 1032)
  tab.set_printing(true)
  expect not tab.overflows_horizontally(css("html, .sheet :is(header, header *, p, li, dl, tbody)"))
  expect tab.screen().contains(name)
}

test "the browser's own Print gets the sheet, without the page's controls" {
  tab = open_tab("/")
  expect tab.is_visible("Print")
  tab.set_printing(true)
  expect tab.is_visible("Setting out") and not tab.is_visible("Print")
}

test "the browser's own Print takes in an entry that's still being typed" {
  tab = open_design(circle())
  tab.type("Sub-base (mm)", "200")
  tab.set_printing(true)
  expect tab.has_text(css(".assumptions"), "The sub-base is 200 mm deep")
  expect tab.is_visible("5 bulk bags")
}

test "a sheet that was left open is printed with today's date" {
  tab = open_sheet(circle())
  wait(48h)
  tab.set_printing(true)
  expect tab.texts(css("time")) == ["Mar 3, 2027"]
}

test "the Print button turns to the sheet" {
  tab = open_tab("/")
  tab.click("Print")
  expect tab.is_visible("Setting out")
}

test "a patio that's all behind the wall has nothing to lay" {
  tab = open_sheet(Design { ..circle(), wall: 5000 })
  expect tab.is_visible("The patio is all behind the wall, so there's nothing to lay.")
}

test "every cut piece is on a map and on the cutting list, which has the counted pavers" {
  tab = open_sheet(Design { ..kidney(), wall: 400 })
  pavers = listed_pavers(tab)
  listed = pavers.flat_map(names => names)
  expect "{listed.size}" == figures(tab)[2] and Set.of(listed).size == listed.size
  mapped = Set.of(tab.texts(css(".piece-map .name")))
  expect mapped.size == listed.size and listed.all(name => mapped.has(name))
  expect "{whole_pavers_drawn(tab) + pavers.size}" == figures(tab)[1]
  expect "{listed_slivers(tab)}" == figures(tab)[3]
  expect 2 * pavers.count(names => names.size == 2) == tab.count(css(".overview .shared"))
  expect tab.count(css(".piece-map")) == 2
}

// The circle has 164 cut pieces. Its border has 92 of them, and 31 pairs of the other 72 share.
test "the lists count their pavers, and a patio with no border has one list" {
  tab = open_sheet(circle())
  expect tab.texts(css(".cutting-list h3")) == [
    "Cutting list for the pattern: 41 pavers",
    "Cutting list for the border: 92 pavers in 2 pictures",
  ]
  expect tab.is_visible("Lay the border clockwise from P1.")
  bare = open_sheet(Design { ..circle(), course: :bare })
  expect bare.count(css(".cutting-list")) == 1
    and not bare.is_visible("Lay the border clockwise from P1.")
}

// Along the wall, the corners that most pavers have would leave too little room in several
// pictures.
test "each shared paver is drawn with a piece on each side of the saw, and clear of it" {
  design = each(
    Design { ..circle(), course: :bare, kerf: 8 },
    Design { ..circle(), course: :bare, bond: :brick, wall: 1467 },
  )

  tab = open_sheet(design)
  clear = F64(design.kerf) / 2.0 - 0.001
  expect tab.count(css(".saw")) > 20
  expect tab.count(css(".saw[stroke-width='{design.kerf}']")) == tab.count(css(".saw"))
  for card in 1..=tab.count(css(".cutting-list li")) {
    paver = ".cutting-list li:nth-of-type({card})"
    if tab.count(css("{paver} .saw")) == 0 { continue }
    from = point_in(tab, "{paver} .saw", "x1", "y1")
    way = (point_in(tab, "{paver} .saw", "x2", "y2") - from).normalize_or_zero()
    expect ring_in(tab, "{paver} path:nth-of-type(1)")
      .all(corner => way.cross(corner - from) > clear)
    expect ring_in(tab, "{paver} path:nth-of-type(2)")
      .all(corner => way.cross(corner - from) < -clear)
  }
}

// The wall cuts across both of these soldiers. B19 keeps up to 178 mm of its length, and B23 100.
test "two tapers that the wall cuts to different lengths don't have the same figures" {
  tab = open_sheet(Design { ..circle(), wall: 100 })
  [long, short] = ["B19", "B23"].map(name => {
    card = css(".cutting-list li:has([aria-label='How to cut {name}'])")
    tab.texts(card)[0].replace(name, "")
  }) else panic("there are two names")

  expect long != short
  expect long.ends_with("○ 22 across, 99 down ○ 52 across, 2 down")
}

test "a map writes each name on its own piece" {
  tab = open_sheet(circle())
  cuts = cutting_list(Plan(circle())).flat_map(paver => paver.cuts())
  for i, name in tab.texts(css(".piece-map .name")) {
    cut = cuts.first_where(cut => cut.name == name) else panic("no piece has that name")
    expect encloses(
      cut.piece.ring(),
      point_in(tab, ".piece-map text:nth-of-type({i + 1})", "x", "y"),
    )
  }
}

test "the pegs are drawn where their table puts them" {
  tab = open_sheet(circle())
  for i, row in tab.texts(css(".pegs tbody td")).chunks(3) {
    peg = point_in(tab, ".overview svg > circle:nth-of-type({i + 1})", "cx", "cy")
    expect [row[1].to_float(), row[2].to_float()] == [some(peg.x.round()), some(peg.y.round())]
  }
}

test "a winding patio's table has every peg, though there are over a hundred" {
  set_time_limit(2m)
  handles = [
    (4559, -660), (2896, 2200), (5101, 2201), (3843, 3455), (2370, 5910), (1237, 2211),
    (-1031, 4969), (-1629, 6078), (-2024, 4242), (-3758, 2115), (-4567, 3445), (-6011, 1333),
    (-5618, -578), (-2376, 62), (-5224, -3625), (-2055, -2207), (-2991, -5570), (-512, -4737),
    (2236, -5476), (-381, -2232), (3347, -3745), (5728, -5138), (4153, -2114), (5853, -1149),
  ]
  format = Format { length: 300, width: 200 }
  tab = open_sheet(Design { outline: outline_through(handles), format, course: :bare })
  expect tab.count(css(".pegs tbody tr")) > 100
  expect tab.count(css(".pegs tbody tr")) == tab.count(css(".overview .tag"))
}
