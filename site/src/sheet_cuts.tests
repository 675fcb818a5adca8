import test_tabs { BrowserTab, css, open_tab }
import ./helpers {
  figures, listed_pavers, listed_slivers, open_design, open_sheet, point_in, ring_in, saved_design,
  whole_pavers_drawn,
}
import ./rules/border { Course }
import ./rules/cutting { cutting_list }
import ./rules/design { Design }
import ./rules/drawn { shapes_on }
import ./rules/geometry { Bounds, around, point }
import ./rules/patios { circle, half_circle, kidney, outline_through, peanut }
import ./rules/pattern { Shift }
import ./rules/piece { Format }
import ./rules/plan { Plan }

with test_tabs

fn bricks(angle: design.Angle, shift: Shift) -> Design {
  Design { ..half_circle(), bond: :brick, angle, course: :bare, shift }
}

fn headings(tab: BrowserTab) -> List<Text> { tab.texts(css(".cutting-list h3")) }

fn captions(tab: BrowserTab) -> List<Text> { tab.texts(css(".cutting-list .numbers")) }

// The picture whose numbers begin like this.
fn card(numbers: Str) -> Text { ".cutting-list li:has([aria-label^='How to cut {numbers}'])" }

fn read(tab: BrowserTab, numbers: Str, part: Str) -> List<Text> {
  tab.texts(css("{card(numbers)} {part}"))
}

fn size_of(tab: BrowserTab, numbers: Str, piece: Int) -> (F64, F64) {
  bounds = Bounds.of(ring_in(tab, "{card(numbers)} path:nth-of-type({piece})"))
  (bounds.width(), bounds.height())
}

test "the circle's border has two pictures, and its pattern one for each paver" {
  tab = open_sheet(circle())
  expect captions(tab) == ["× 90: B1–B90", "× 2: B91, B92"]
  expect read(tab, "B1–", ".measure") == ["86"] and read(tab, "B1–", ".name").is_empty()
  expect read(tab, "B91", ".measure") == ["64", "74"]
  expect tab.count(css(".cutting-list li")) == 41 + 2
  expect tab.count(css(".cutting-list .border-cut")) == 2
}

test "the kidney's tapers share a picture only where every two are alike" {
  tab = open_sheet(kidney())
  expect headings(tab)[1] == "Cutting list for the border: 106 pavers in 19 pictures"
  expect tab.texts(css(".cutting-list:last-of-type li"))[0] == "86 × 16: B1–B7, B55–B57, B101–B106"
  expect read(tab, "B24", ":is(.measure, .numbers)") == ["90", "× 32: B24, B39, B67–B96"]
  expect read(tab, "B66", ".numbers") == ["× 2: B66, B97"]
  expect read(tab, "B41", ":is(.name, .numbers)") == ["B41"]
}

// B18 measures 78, and lies 10 mm from one side and 12 from the other.
test "a picture has the dots of what's drawn" {
  tab = open_sheet(kidney())
  expect read(tab, "B18", ".dots span") == ["○ 200 across, 10 down", "○ 200 across, 88 down"]
}

// With no dot, these would be 4.4, 3.7, 4.8 and 4.2 mm too full.
test "a piece with a hollow has a dot in it" {
  (course, name) = each((Course.soldier, "33"), (:soldier, "29"), (:stretcher, "26"), (:bare, "28"))
  tab = open_sheet(Design { ..kidney(), course })
  pavers = cutting_list(Plan(Design { ..kidney(), course }))
  paver = pavers.first_where(it => it.cuts().any(cut => cut.name == name)) else panic("no paver")
  (_, shape) = shapes_on(paver).first_where(it => it.0.name == name) else panic("no piece")
  title = paver.cuts().map(cut => cut.name).join(" + ")
  written = tab.texts(css(".cutting-list li:has([aria-label='How to cut {title}']) .dots span"))
  expect shape.any(corner => written.has("○ {corner.x} across, {corner.y} down"))
}

test "the circle's pictures have no dots" {
  tab = open_sheet(circle())
  expect tab.count(css(".diagram")) == 43 and tab.count(css(".dot, .dots")) == 0
}

test "two stretchers that lie 1 mm apart are drawn with the stone of both" {
  tab = open_sheet(Design { ..circle(), course: :stretcher })
  expect headings(tab)[1] == "Cutting list for the border: 47 pavers in 2 pictures"
  expect captions(tab) == ["× 45: B1–B45", "× 2: B46, B47"]
  expect read(tab, "B1–", ".measure") == ["186"] and read(tab, "B46", ".measure") == ["138", "130"]
}

test "bricks along a wall share pictures, and a pair's pieces are marked 1st and 2nd" {
  tab = open_sheet(Design { ..bricks(90, Shift { along: 105 }), cut_back: :slivers })
  expect headings(tab) == ["Cutting list for the pattern: 62 pavers in 30 pictures"]
  expect captions(tab) == [
    "× 7: 42 + 24, 47 + 45, 52 + 50, 60 + 56, 65 + 63, 70 + 68, 78 + 74",
    "× 14: 40, 43, 48, 53, 54, 57, 58, 61, 66, 71, 72, 75, 76, 79",
    "× 14: 41, 44, 46, 49, 51, 55, 59, 62, 64, 67, 69, 73, 77, 80",
  ]
  expect size_of(tab, "40,", 1) == (121.0, 100.0) and size_of(tab, "41,", 1) == (123.0, 100.0)
  expect size_of(tab, "42 +", 1) == (97.0, 100.0) and size_of(tab, "42 +", 2) == (97.0, 100.0)
  expect read(tab, "42 +", ".name") == ["1st", "2nd"]
  expect tab.count(css("{card("42 +")} .saw")) == 1
}

fn caption_from(tab: BrowserTab, start: Str) -> Text {
  captions(tab).first_where(it => it.starts_with(start)) else panic("no list begins {start}")
}

test "a straight cut along the kidney's wall shares a picture, though a spot on it is rounded off it" {
  tab = open_design(kidney())
  tab.click("Against a house wall")
  expect saved_design(tab).wall == 1064
  tab.click("Laying plan")
  expect headings(tab)[0] == "Cutting list for the pattern: 58 pavers in 40 pictures"
  expect caption_from(tab, "× 13: 12 + 6").ends_with("47 + 41")
  expect (figures(tab)[1], figures(tab)[3]) == ("406", "29")
}

test "straight cuts along the circle's wall share pictures, however they're rounded" {
  tab = open_sheet(Design { ..half_circle(), course: :bare })
  expect headings(tab) == ["Cutting list for the pattern: 38 pavers in 26 pictures"]
  expect captions(tab).has("× 5: 50 + 42, 45 + 65, 68 + 47, 57 + 53, 63 + 60")
  expect caption_from(tab, "× 9: 43 + 46").contains("58 + 55")
}

test "a paver with a picture to itself is drawn as it's marked, though its cut is all but straight" {
  tab = open_tab("/")
  for choice in ["Against a house wall", "Laying plan"] { tab.click(choice) }
  expect read(tab, "63 + 2", ":is(.name, .numbers)") == ["63", "2"]
  drawn = ring_in(tab, "{card("63 + 2")} path:nth-of-type(1)")
  start = drawn.find(point(99, 0)) else panic("the cut doesn't start there")
  expect [1, 2].map(step => around(drawn, start + step)) == [point(99, 36), point(97, 100)]
}

test "with no wall, the kidney has 67 pictures for its pattern and 19 for its border" {
  tab = open_sheet(kidney())
  expect tab.count(css(".cutting-list:last-of-type li")) == 19
  expect tab.count(css(".cutting-list li")) == 67 + 19
}

test "a piece with a tail of no width shares the picture of those without one" {
  handles = [(28, 2210), (1699, 191), (4344, 432), (5509, 2452), (2710, 3995)]
  tab = open_sheet(Design {
    outline: outline_through(handles),
    wall: 1219,
    course: :stretcher,
    shift: Shift { along: 148, across: 2 },
    kerf: 1,
    sliver_limit: 48,
    cut_back: :small_pieces,
  })

  expect headings(tab)[0] == "Cutting list for the pattern: 99 pavers in 71 pictures"
  expect captions(tab).any(it => it.starts_with("× 15: 13, 18, 21, 22"))
}

test "strips along a wall share a picture, and both of its pieces are marked as slivers" {
  tab = open_sheet(bricks(0, Shift { across: 84 }))
  expect headings(tab) == ["Cutting list for the pattern: 31 pavers in 26 pictures"]
  expect captions(tab) == ["× 6: 44 + 43, 46 + 45, 48 + 47, 50 + 49, 52 + 51, 54 + 53"]
  expect size_of(tab, "44 +", 1) == (200.0, 20.0) and size_of(tab, "44 +", 2) == (200.0, 20.0)
  expect tab.count(css("{card("44 +")} .sliver")) == 2
  expect read(tab, "44 +", ".of-sliver") == ["1st", "2nd"]
  expect tab.count(css(".some-slivers")) == 0
}

test "a sliver that's alike to a piece that isn't one is named under their picture" {
  tab = open_sheet(Design { ..bricks(45, Shift {}), wall: 1460 })
  expect read(tab, "32 +", "p") == ["× 2: 32 + 40, 36 + 42", "Slivers: only 40"]
  expect read(tab, "32 +", ".of-sliver") == ["2nd"]
  mapped = tab.texts(css(".piece-map .of-sliver"))
  expect mapped.has("40") and not mapped.has("42")
  expect "{listed_slivers(tab)}" == figures(tab)[3]
}

test "the words over the lists explain a picture of several pavers" {
  tab = open_sheet(peanut())
  expect headings(tab)[1] == "Cutting list for the border: 122 pavers in 15 pictures"
  expect listed_pavers(tab).count(names => names[0].starts_with("B")) == 122
  words = tab.texts(css(".cutting-list > p")).join(" ")
  expect words.contains("Pavers that are cut alike") and not words.contains("is one paver")
}

// The thinnest pavers, in pairs all along a 12 m wall, make a list of over a hundred.
fn long_wall() -> Design {
  handles = [(0, 6000), (6000, 0), (11900, 6000), (6000, 11900)]
  format = Format { length: 150, width: 50 }
  Design {
    ..bricks(90, Shift { along: 10 }),
    outline: outline_through(handles),
    wall: 6000,
    format,
  }
}

// A4 is 703 by 1032 pixels inside its margins, and a card is never split if it fits on a page.
test "lists of numbers wrap, and stay with their pictures, on a phone and on paper" {
  set_time_limit(3m)
  tab = open_sheet(each(peanut(), long_wall()))
  is_paper = each(false, true)
  tab.resize(if is_paper { 703 } else { 320 }, 1032)
  tab.set_printing(is_paper)
  expect not tab.overflows_horizontally(css("html, .cutting-list :is(li, p)"))
  expect not captions(tab).is_empty()
  for caption in captions(tab) {
    (_, some(numbers)) = caption.cut_text(": ") else panic("there's no count")
    whole = tab.bounding_box(css(card(numbers)))
    list = tab.bounding_box(css("{card(numbers)} .numbers"))
    expect whole.height < 1032.0 and list.y + list.height <= whole.y + whole.height
  }
}

test "every cut piece is on a map and on the cutting list, which has the counted pavers" {
  tab = open_sheet(Design { ..kidney(), wall: 400 })
  pavers = listed_pavers(tab)
  listed = pavers.flat_map(names => names)
  expect "{listed.size}" == figures(tab)[2] and Set.of(listed).size == listed.size
  mapped = Set.of(tab.texts(css(".piece-map .name")))
  expect mapped.size == listed.size and listed.all(name => mapped.has(name))
  expect "{whole_pavers_drawn(tab) + pavers.size}" == figures(tab)[1]
  expect "{listed_slivers(tab)}" == figures(tab)[3]
  expect 2 * pavers.count(names => names.size == 2) == tab.count(css(".overview .shared"))
  expect tab.count(css(".piece-map")) == 2
}

// The circle has 164 cut pieces. Its border has 92 of them, and 31 pairs of the other 72 share.
test "the lists count their pavers, and a patio with no border has one list" {
  tab = open_sheet(circle())
  expect tab.texts(css(".cutting-list h3")) == [
    "Cutting list for the pattern: 41 pavers",
    "Cutting list for the border: 92 pavers in 2 pictures",
  ]
  expect open_sheet(Design { ..circle(), course: :bare }).count(css(".cutting-list")) == 1
}

// Along the wall, the corners that most pavers have would leave too little room in several
// pictures.
test "each shared paver is drawn with a piece on each side of the saw, and clear of it" {
  design = each(
    Design { ..circle(), course: :bare, kerf: 8 },
    Design { ..circle(), course: :bare, bond: :brick, wall: 1467 },
  )

  tab = open_sheet(design)
  clear = F64(design.kerf) / 2.0 - 0.001
  expect tab.count(css(".saw")) > 20
  expect tab.count(css(".saw[stroke-width='{design.kerf}']")) == tab.count(css(".saw"))
  for card in 1..=tab.count(css(".cutting-list li")) {
    paver = ".cutting-list li:nth-of-type({card})"
    if tab.count(css("{paver} .saw")) == 0 { continue }
    from = point_in(tab, "{paver} .saw", "x1", "y1")
    way = (point_in(tab, "{paver} .saw", "x2", "y2") - from).normalize_or_zero()
    expect ring_in(tab, "{paver} path:nth-of-type(1)")
      .all(corner => way.cross(corner - from) > clear)
    expect ring_in(tab, "{paver} path:nth-of-type(2)")
      .all(corner => way.cross(corner - from) < -clear)
  }
}

// The wall cuts across both of these soldiers. B19 keeps up to 178 mm of its length, and B23 100.
test "two tapers that the wall cuts to different lengths don't have the same figures" {
  tab = open_sheet(Design { ..circle(), wall: 100 })
  [long, short] = ["B19", "B23"].map(name => {
    card = css(".cutting-list li:has([aria-label='How to cut {name}'])")
    tab.texts(card)[0].replace(name, "")
  }) else panic("there are two names")

  expect long != short
  expect long.ends_with("○ 22 across, 99 down ○ 52 across, 2 down")
}
