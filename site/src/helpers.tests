// What the page tests share.
import json
import test_tabs { BrowserTab, css, open_tab }
import ./rules/design { Design }
import ./rules/geometry { Point, Ring, point }
import ./rules/order { Supplies }
import ./rules/shapes { Shape }
import ./session { Job }

pub fn kidney() -> Design { Design { outline: Shape.kidney.outline() } }

// A circle that's 3 m across, whose top left bound is the garden's origin.
pub fn circle() -> Design { Design { outline: Shape.circle.outline() } }

// The circle with a wall through its middle.
pub fn half_circle() -> Design { Design { ..circle(), wall: 1500 } }

pub fn open_design(design: Design, supplies: Supplies = Supplies {}) -> BrowserTab {
  tab = open_tab("/")
  tab.store(:local, "job", json.encode(Job { design, supplies }))
  tab.reload()
  tab
}

// The area, and the numbers of pavers, cut pieces and slivers.
pub fn figures(tab: BrowserTab) -> List<Text> { tab.texts(css(".figures dd")) }

// The width and the depth that are written on the garden.
pub fn dimensions(tab: BrowserTab) -> List<Text> { tab.texts(css(".garden .dimensions text")) }

// How many whole pavers are drawn, in paths that have a Z for each.
pub fn whole_pavers_drawn(tab: BrowserTab) -> Int {
  var count = 0
  for part in ["field", "border"] {
    for shade in 0..4 {
      path = tab.attribute(css(".{part} .whole.shade-{shade}"), "d") else ""
      count += path.bytes.count(letter => letter == 'Z')
    }
  }

  count
}

// The design as it has been saved.
pub fn saved_design(tab: BrowserTab) -> Design {
  text = tab.stored(:local, "job") else panic("nothing is saved")
  json.try_decode<Job>(text)?.design else panic("the saved job can't be read")
}

pub fn enter(tab: BrowserTab, field: Str, text: Str) {
  tab.type(field, text)
  tab.press("enter")
}

pub fn number_in(tab: BrowserTab, selector: Str, attribute: Str) -> F64 {
  tab.attribute(css(selector), attribute)?.to_float() else panic("that isn't a number")
}

// A point that's given by two of an element's attributes.
pub fn point_in(tab: BrowserTab, selector: Str, x: Str, y: Str) -> Point {
  point(number_in(tab, selector, x), number_in(tab, selector, y))
}

// The corners of a path that's drawn as one ring.
pub fn ring_in(tab: BrowserTab, selector: Str) -> Ring {
  path = tab.attribute(css(selector), "d") else panic("that isn't a path")
  numbers = path.replace("M", "").replace("Z", "").replace("L", " ").words().list()
  numbers.filter_map(word => word.to_float()).chunks(2).map(pair => point(pair[0], pair[1]))
}
