// What the page tests share.
import json
import test_tabs { BrowserTab, css, open_tab }
import ./rules/design { Design }
import ./rules/geometry { Point, Ring, point }
import ./rules/order { Supplies }
import ./session { Job }

pub fn open_design(design: Design, supplies: Supplies = Supplies {}) -> BrowserTab {
  tab = open_tab("/")
  load_design(tab, design, supplies: supplies)
  tab
}

pub fn open_sheet(design: Design) -> BrowserTab {
  tab = open_design(design)
  tab.click("Laying plan")
  tab
}

pub fn load_design(tab: BrowserTab, design: Design, supplies: Supplies = Supplies {}) {
  tab.store(:local, "job", json.encode(Job { design, supplies }))
  tab.reload()
}

// The area, and the numbers of pavers, cut pieces and slivers.
pub fn figures(tab: BrowserTab) -> List<Text> { tab.texts(css(".figures dd")) }

// What's said about shifting the pattern.
pub fn advice(tab: BrowserTab) -> Text { tab.texts(css(".advice p")).join("") }

// The width and the depth that are written on the garden.
pub fn dimensions(tab: BrowserTab) -> List<Text> { tab.texts(css(".garden .dimensions text")) }

// How many whole pavers are drawn, in paths that have a Z for each.
pub fn whole_pavers_drawn(tab: BrowserTab) -> Int {
  var count = 0
  for part in ["field", "border"] {
    for shade in 0..4 {
      path = tab.attribute(css(".{part} .whole.shade-{shade}"), "d") else ""
      count += path.bytes.count(letter => letter == 'Z')
    }
  }

  count
}

// The design as it has been saved.
pub fn saved_design(tab: BrowserTab) -> Design {
  text = tab.stored(:local, "job") else panic("nothing is saved")
  json.try_decode<Job>(text)?.design else panic("the saved job can't be read")
}

pub fn enter(tab: BrowserTab, field: Str, text: Str) {
  tab.type(field, text)
  tab.press("enter")
}

pub fn number_in(tab: BrowserTab, selector: Str, attribute: Str) -> F64 {
  tab.attribute(css(selector), attribute)?.to_float() else panic("that isn't a number")
}

// A point that's given by two of an element's attributes.
pub fn point_in(tab: BrowserTab, selector: Str, x: Str, y: Str) -> Point {
  point(number_in(tab, selector, x), number_in(tab, selector, y))
}

// The corners of a path that's drawn as one ring.
pub fn ring_in(tab: BrowserTab, selector: Str) -> Ring {
  path = tab.attribute(css(selector), "d") else panic("that isn't a path")
  numbers = path.replace("M", "").replace("Z", "").replace("L", " ").words().list()
  numbers.filter_map(word => word.to_float()).chunks(2).map(pair => point(pair[0], pair[1]))
}

// The numbers that an entry such as "B3–B5" stands for.
fn spelt_out(entry: Str) -> List<Text> {
  (first, some(last)) = entry.cut_text("–") else return [entry]
  prefix = if first.starts_with("B") { "B" } else { "" }
  [from, to] =
    [first, last].filter_map(name => name[prefix.size..].to_int()) else panic("that isn't a range")
  List.filled_by(to - from + 1, i => "{prefix}{from + i}")
}

// A list of numbers such as "× 4: B1, B3–B5", as what comes before the colon and each of them.
fn read_numbers(line: Str) -> (Text, List<Text>) {
  (lead, some(entries)) = line.cut_text(": ") else panic("there's no colon")
  (lead, entries.replace("only ", "").split_text(", ").list().flat_map(entry => spelt_out(entry)))
}

// Each paver on the cutting list, as the numbers of its pieces. They're read from its own picture,
// or from under one that it shares, whose count has to agree with them.
pub fn listed_pavers(tab: BrowserTab) -> List<List<Text>> {
  var pavers = List<List<Text>>()
  alone = ".cutting-list li:not(:has(.numbers))"
  for name in tab.texts(css("{alone}:not(:has(.saw)) .name")) { pavers.push([name]) }
  for pair in tab.texts(css("{alone}:has(.saw) .name")).chunks(2) { pavers.push(pair) }
  for line in tab.texts(css(".cutting-list .numbers")) {
    (count, entries) = read_numbers(line)
    if count != "× {entries.size}" { panic("{line} is miscounted") }
    for paver in entries {
      pavers.push(paver.split_text(" + ").list().map(name => Text(name)))
    }
  }

  pavers
}

// How many pieces the cutting list marks as slivers. A red shape stands for one on each of its
// picture's pavers, unless they're named.
pub fn listed_slivers(tab: BrowserTab) -> Int {
  var count = tab.count(css(".cutting-list li:not(:has(.numbers)) .sliver"))
  for line in tab.texts(css(".some-slivers")) { count += read_numbers(line).1.size }
  for piece in 1..=2 {
    card = ".cutting-list li:has(path.sliver:nth-of-type({piece})):not(:has(.some-slivers))"
    for line in tab.texts(css("{card} .numbers")) { count += read_numbers(line).1.size }
  }

  count
}
