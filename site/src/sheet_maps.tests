import test_tabs { BrowserTab, css }
import ./helpers { figures, open_sheet, point_in }
import ./rules/cutting { cutting_list }
import ./rules/design { Design }
import ./rules/drawn { are_apart, rectangle }
import ./rules/geometry { Bounds, Ring, distance, encloses, point }
import ./rules/patios { circle, kidney, peanut }
import ./rules/piece { Format }
import ./rules/plan { Plan }

with test_tabs

fn paved_in(design: Design, length: piece.Length, width: piece.Width) -> Design {
  Design { ..design, format: Format { length, width } }
}

fn nth_map(number: Int) -> Text { ":nth-child({number} of .piece-map)" }

fn degrees_turned(tab: BrowserTab, selector: Str) -> F64 {
  transform = tab.attribute(css(selector), "transform") else return 0.0
  transform.replace("rotate(", "").cut(' ').0.to_float() else panic("that isn't a turn")
}

// The browser gives an upright box round each number. One that's turned is as high as a level one,
// and its length follows from that.
fn outlines(tab: BrowserTab, map: Str) -> List<Ring> {
  boxes = tab.bounding_boxes(css("{map} .name"))
  height = tab.bounding_boxes(css("{map} .name:not([transform])"))[0].height
  List.filled_by(boxes.size, i => {
    box = boxes[i]
    is_level = (box.height - height).abs() < 0.01
    degrees = if is_level { 0.0 } else { degrees_turned(tab, "{map} text:nth-of-type({i + 1})") }
    way = geometry.heading(degrees.to_radians())
    length = (box.width + box.height) / (way.x.abs() + way.y.abs()) - height
    rectangle(point(box.x + box.width / 2.0, box.y + box.height / 2.0), length, height, degrees)
  })
}

// A4 is 703 pixels wide inside its margins.
test "each number is whole and clear of the others, on a screen, a phone and paper" {
  set_time_limit(5m)
  (design, cut_count) = each(
    (paved_in(peanut(), 200, 50), 369),
    (paved_in(circle(), 240, 60), 248),
    (paved_in(kidney(), 150, 50), 250),
    (peanut(), 246),
  )

  tab = open_sheet(design)
  names = Set.of(tab.texts(css(".piece-map .name")))
  expect names.size == cut_count and figures(tab)[2] == "{cut_count}"
  for number in 1..=tab.count(css(".overview .cut.border-cut")) { expect names.has("B{number}") }
  for (width, is_paper) in [(1280, false), (375, false), (703, true)] {
    tab.resize(width, 1032)
    tab.set_printing(is_paper)
    for number in 1..=tab.count(css(".piece-map")) {
      box = tab.bounding_box(css("{nth_map(number)} svg"))
      frame = Bounds {
        left: box.x,
        top: box.y,
        right: box.x + box.width,
        bottom: box.y + box.height,
      }

      numbers = outlines(tab, nth_map(number))
      for i, outline in numbers {
        expect frame.holds(Bounds.of(outline))
        expect numbers[..i].all(other => are_apart(outline, other))
      }
    }
  }
}

test "a number that's off its piece has a line to it, and all are one size" {
  set_time_limit(2m)
  design = paved_in(peanut(), 200, 50)
  tab = open_sheet(design)
  cuts = cutting_list(Plan(design)).flat_map(paver => paver.cuts())
  map = ".piece-map:has(+ .cutting-list)"
  var lines = 0
  for i, name in tab.texts(css("{map} .name")) {
    piece = (cuts.first_where(cut => cut.name == name) else panic("no such piece")).piece.ring()
    middle = point_in(tab, "{map} text:nth-of-type({i + 1})", "x", "y")
    if encloses(piece, middle) { continue }
    lines += 1
    line = "{map} line:nth-of-type({lines})"
    expect distance(point_in(tab, line, "x1", "y1"), middle) < 35.0
    expect encloses(piece, point_in(tab, line, "x2", "y2"))
  }

  expect lines > 0 and lines == tab.count(css("{map} line"))
  expect tab.count(css(".piece-map svg[font-size='30']")) == 3
  expect tab.count(css(".piece-map text[font-size]")) == 0
}

test "the peanut in narrow pavers has just four of its pattern's numbers turned, each by 45°" {
  set_time_limit(2m)
  tab = open_sheet(paved_in(peanut(), 200, 50))
  var turned = Set<(Text, Text)>()
  for number in 1..=tab.count(css(".piece-map")) {
    for i, name in tab.texts(css("{nth_map(number)} .name")) {
      if name.starts_with("B") { continue }
      degrees = degrees_turned(tab, "{nth_map(number)} text:nth-of-type({i + 1})")
      if degrees != 0.0 { _ = turned.add((name, "{degrees}")) }
    }
  }

  expect turned == Set.of([("128", "45"), ("137", "-45"), ("166", "-45"), ("167", "45")])
}

test "a map writes each name on its own piece" {
  tab = open_sheet(circle())
  cuts = cutting_list(Plan(circle())).flat_map(paver => paver.cuts())
  for i, name in tab.texts(css(".piece-map .name")) {
    cut = cuts.first_where(cut => cut.name == name) else panic("no piece has that name")
    expect encloses(
      cut.piece.ring(),
      point_in(tab, ".piece-map text:nth-of-type({i + 1})", "x", "y"),
    )
  }
}

test "the circle's map numbers each of its border's pieces, though they share two pictures" {
  tab = open_sheet(circle())
  expect figures(tab)[1..3] == ["351", "164"]
  expect tab.texts(css(".piece-map .name")).filter(name => name.starts_with("B"))
    == List.filled_by(92, i => "B{i + 1}")
}
