// Turns shapes into the text of SVG's attributes.
import ./rules/geometry { Bounds, Point }

pub fn path(ring: [Point]) -> Text {
  var text = ""
  for i, corner in ring {
    text.add("{if i == 0 { "M" } else { "L" }}{short(corner.x)} {short(corner.y)}")
  }

  text + "Z"
}

pub fn paths(rings: [List<Point>]) -> Text { rings.map(ring => path(ring)).join("") }

pub fn view_box(bounds: Bounds) -> Text {
  "{short(bounds.left)} {short(bounds.top)} {short(bounds.width())} {short(bounds.height())}"
}

// A tenth of a millimetre is finer than any screen will show.
fn short(length: F64) -> F64 { (length * 10.0).round() / 10.0 }
