// The pictures of pavers to be sawn. Each is of one paver, or of a lot that are cut alike.
import ./clearance { lies_between }
import ./cutting { Cut, SawnPaver }
import ./geometry { Point, area, around }
import ./likeness { Lot, Tracing, are_all_alike, pair_off }
import ./marking
import ./piece { Format, Mark, shape_of }
import ./saw { Kerf, Strip }

// `shapes` has the corners to draw for each of the pavers' parts. If there are two, the saw goes
// down `strip`.
pub data Picture {
  pavers: Lot,
  format: Format,
  is_border: Bool,
  shapes: List<List<Mark>>,
  strip: Strip?,
}

// A lone paver is drawn just as it's marked. Otherwise no corner that's drawn is over 1 mm from
// where any of the pavers has it.
spec fn Picture.is_true_to_its_pavers(self) -> Bool {
  every paver in @pavers {
    paver.parts.size == @shapes.size and every i, shape in @shapes {
      part = paver.parts[i]
      if @pavers.size == 1 { shape == part.marks } else { pair_off(shape, part.corners) }
    }
  }
}

spec fn Picture.leaves_room(self, kerf: Kerf) -> Bool {
  if @strip is some(strip) {
    @shapes.size == 2 and lies_between(strip, @shapes[0], @shapes[1], kerf)
  } else {
    @shapes.size == 1
  }
}

pub fn pictures(pavers: [SawnPaver], kerf: Kerf) -> List<Picture> {
  // Each paver belongs to exactly one picture, so the counts add up to the heading's.
  claim every place in 0..pavers.size {
    result.sum(picture => picture.pavers.count(paver => paver.place == place)) == 1
  }

  claim result.sum(picture => picture.pavers.size) == pavers.size
  claim every picture in result {
    every paver in picture.pavers { paver.is_from(pavers) }
  }

  claim every picture in result { are_all_alike(picture.pavers) }
  claim every picture in result {
    picture.is_true_to_its_pavers() and picture.leaves_room(kerf)
  }

  likeness.lots(pavers).map(lot => Picture(lot, pavers[lot[0].place], kerf))
}

// A paver's own picture, whichever others it's like.
pub fn Picture.of(paver: SawnPaver, kerf: Kerf) -> Picture { pictures([paver], kerf)[0] }

fn Picture.new(take pavers: Lot, first: SawnPaver, kerf: Kerf) -> Picture {
  proved require are_all_alike(pavers) and 1 <= pavers[0].parts.size <= 2
  claim identical(result.pavers, pavers)
  claim result.is_true_to_its_pavers() and result.leaves_room(kerf)

  (shapes, strip) = if pavers is [only] {
    own_shapes(only, first.strip(), kerf)
  } else {
    shared_shapes(pavers, kerf)
  }

  Picture { pavers, format: first.format(), is_border: first.is_border, shapes, strip }
}

// A lone paver has no others to agree with, so it keeps every mark, and the plan's own strip. Its
// corners alone would lose whatever its cuts stray from straight.
fn own_shapes(paver: Tracing, strip: Strip?, kerf: Kerf) -> (List<List<Mark>>, Strip?) {
  shapes = paver.parts.map(part => part.marks)
  if shapes.size == 1 { return (shapes, none) }
  if strip is some(it) and it.is_between(shapes[0], shapes[1], kerf) { return (shapes, strip) }
  panic("there's no room for the saw")
}

fn shared_shapes(pavers: [Tracing], kerf: Kerf) -> (List<List<Mark>>, Strip?) {
  usual = List.filled_by(pavers[0].parts.size, part => usual_shape(pavers, part))
  if usual.size == 1 { return (usual, none) }
  if saw.strip_between(usual[0], usual[1], kerf) is some(strip) { return (usual, strip) }

  // Each piece's corners were chosen without regard to the other's, and they've come too close.
  // Any one of the pavers has room, and is within 1 mm of the rest.
  nearest = pavers.max_by(paver => (agreement(paver, usual), stone(paver))) else panic("no pavers")
  shapes = nearest.parts.map(part => part.corners)
  strip = saw.strip_between(shapes[0], shapes[1], kerf) else panic("there's no room for the saw")
  (shapes, strip)
}

// Each of a part's corners goes where most of the pavers have it, and a tie keeps more stone.
fn usual_shape(pavers: [Tracing], part: Size) -> List<Mark> {
  claim result.size == pavers[0].parts[part].corners.size
  claim every i, spot in result {
    any paver in pavers { paver.parts[part].corners[i] == spot }
  }

  first = pavers[0].parts[part].corners
  List.filled_by(first.size, i => {
    spots = pavers.map(paver => paver.parts[part].corners[i])
    (before, after) = (around(first, i - 1), around(first, i + 1))
    spots.max_by(spot => (spots.count(it => it == spot), area(shape_of([before, spot, after]))))
      else panic("no pavers")
  })
}

// How many of the paver's corners are just where these shapes have them.
fn agreement(paver: Tracing, shapes: [List<Mark>]) -> Int {
  var count = 0
  for i, part in paver.parts { count += part.corners.count(corner => shapes[i].has(corner)) }
  count
}

// Whole millimetres give an area that's exact, so equal ones compare as equal.
fn stone(paver: Tracing) -> F64 { paver.parts.sum(part => area(shape_of(part.corners))) }

// The pieces that one of the picture's shapes stands for, in the list's order.
pub fn Picture.cuts_of(self, part: Size) -> List<Cut> {
  @pavers.map(paver => paver.parts[part].cut)
}

// The dots that one of the picture's shapes needs, to do for every piece that it stands for.
pub fn Picture.dots(self, part: Size) -> List<Point> {
  shape = shape_of(@shapes[part])
  if @pavers.size == 1 { return marking.dots(shape, @format) }
  marking.shared_dots(shape, @format, @pavers.map(paver => shape_of(paver.parts[part].marks)))
}

// What's written on one of the picture's shapes. Several pavers' numbers go under their picture, so
// there two shapes are just 1st and 2nd.
pub fn Picture.label(self, part: Size) -> Text? {
  if @pavers is [only] { return only.parts[part].cut.name }
  if @shapes.size == 1 { none } else if part == 0 { "1st" } else { "2nd" }
}

pub fn Picture.has_sliver(self, part: Size) -> Bool {
  @pavers.any(paver => paver.parts[part].cut.is_sliver)
}

// The numbers to write under the picture. A pair's are in the order of the picture's shapes.
pub fn Picture.numbers(self) -> List<Text> {
  if @shapes.size == 1 { return in_ranges(@cuts_of(0)) }
  @pavers.map(paver => paver.parts.map(part => part.cut.name).join(" + "))
}

// Three or more in a row make a range.
fn in_ranges(cuts: [Cut]) -> List<Text> {
  var entries = List<Text>(), start = 0
  for i, cut in cuts {
    if cuts.get(i + 1)?.number == cut.number + 1 { continue }
    row = cuts[start..i + 1]
    entries += if row.size >= 3 { ["{row[0].name}–{cut.name}"] } else { row.map(it => it.name) }
    start = i + 1
  }

  entries
}

// A sliver can be alike to a piece that isn't one. Where the picture has both for one shape, its
// colour can't tell them apart, and these are all of its slivers' numbers. Otherwise it's empty.
pub fn Picture.slivers_to_name(self) -> List<Text> {
  parts = List.filled_by(@shapes.size, part => @cuts_of(part))
  if parts.all(cuts => cuts.all(cut => cut.is_sliver == cuts[0].is_sliver)) { return [] }
  in_ranges(parts.flat_map(cuts => cuts.filter(cut => cut.is_sliver)).sorted_by(cut => cut.number))
}
