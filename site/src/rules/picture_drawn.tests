// Compares the pictures with a plain model of README.md's rules, which starts from the shapes that
// each paver has when it's drawn alone.
import ./cutting { SawnPaver, cutting_list }
import ./drawn { Choices, shapes_on }
import ./geometry { Point, Ring, around, distance }
import ./picture { Picture, pictures }
import ./piece { shape_of }
import ./plan { Plan }
import ./samples { sawn, sawn_in_two }
import ./saw { Kerf }

fn is_on_a_side(spot: Point, far: Point) -> Bool { runs_along_a_side(spot, spot, far) }

fn runs_along_a_side(a: Point, b: Point, far: Point) -> Bool {
  a.x == b.x and (a.x == 0.0 or a.x == far.x) or a.y == b.y and (a.y == 0.0 or a.y == far.y)
}

// Leaves out the tip of each tail, and each spot that's exactly on a straight edge.
fn turning_points(ring: [Point]) -> Ring {
  for i, spot in ring {
    if (around(ring, i - 1) - spot).cross(around(ring, i + 1) - spot) == 0.0 {
      return turning_points(ring[..i] + ring[i + 1..])
    }
  }

  ring
}

// Whether the spot is part way along a straight cut. A cut runs between two spots where the piece
// leaves a side and takes to one again. If it isn't straight, it ends wherever it touches a side.
fn is_part_way(ring: [Point], position: Int, far: Point) -> Bool {
  [false, true].any(ends_at_a_touch => {
    [from, to] = [-1, 1].map(step => {
      var end = position
      while (end - position).abs() < ring.size {
        spot = around(ring, end)
        if ends_at_a_touch and is_on_a_side(spot, far) { break }
        if [-1, 1].any(it => runs_along_a_side(spot, around(ring, end + it), far)) { break }
        end += step
      }

      end
    }) else panic("a cut has two ends")

    0 < to - from < ring.size
      and List
        .filled_by(to - from, i => around(ring, from + i))
        .all(spot => drawn.distance_to_line(around(ring, from), around(ring, to), spot) < 1.000001)
  })
}

fn corners_of(marks: [Point], far: Point) -> Ring {
  ring = turning_points(marks)
  turning_points(
    List
      .filled_by(ring.size, i => Int(i))
      .filter(i => not is_part_way(ring, i, far))
      .map(i => ring[i])
  )
}

// Each piece's name and corners.
type Drawing = List<(Text, Ring)>

fn drawing(paver: SawnPaver) -> Drawing {
  far = paver.first.piece.format.face()[2]
  shapes_on(paver).map(((cut, ring)) => (cut.name, corners_of(ring, far)))
}

// The second ring's corners, in the order of the first's that they match.
fn paired_off(ring: [Point], other: [Point]) -> Ring? {
  if ring.size != other.size { return none }
  for start in 0..ring.size {
    matched = List.filled_by(ring.size, i => around(other, start + i))
    if List.filled_by(ring.size, i => distance(ring[i], matched[i])).all(gap => gap <= 1.0) {
      return matched
    }
  }

  none
}

fn are_alike(one: Drawing, other: Drawing, far: Point) -> Bool {
  one.size == other.size
    and one.all(((_, ring)) => other.any(((_, twin)) => paired_off(ring, twin) is not none))
    and (one + other).all(((_, ring)) => ring.all(it => is_on_a_side(it, far)))
}

fn model_lots(pavers: [SawnPaver]) -> List<List<Int>> {
  drawings = pavers.map(paver => drawing(paver))
  var lots = List<List<Int>>()
  for place, paver in pavers {
    far = paver.first.piece.format.face()[2]
    found = lots.find_where(lot => lot.all(it => are_alike(drawings[it], drawings[place], far)))
    if found is some(index) { lots[index].push(place) } else { lots.push([place]) }
  }

  lots
}

fn gap_between(one: [Point], other: [Point]) -> F64 {
  gaps = one.map(spot => drawn.distance_to(other, spot))
    + other.map(spot => drawn.distance_to(one, spot))
  gaps.min() else panic("there are no corners")
}

// Of the shapes that have each corner where no fewer pavers do than anywhere else, the largest.
fn model_shape(rings: [Ring]) -> Ring {
  var shapes: List<Ring> = [[]]
  for i in 0..rings[0].size {
    spots = rings.map(ring => ring[i])
    var best = List<Point>()
    for spot in spots {
      votes = spots.count(it => it == spot)
      if not best.has(spot) and 2 * votes >= spots.size { best.push(spot) }
    }

    shapes = shapes.flat_map(shape => best.map(spot => shape + [spot]))
  }

  shapes.max_by(shape => geometry.area(shape)) else panic("there's no shape")
}

fn check_picture(picture: Picture, pavers: [SawnPaver], kerf: Kerf) {
  drawings = picture.pavers.map(paver => drawing(pavers[paver.place]))
  shapes = picture.shapes.map(shape => shape_of(shape))
  usual = List.filled_by(shapes.size, part => {
    model_shape(List.filled_by(drawings.size, i => {
      name = picture.cuts_of(part)[i].name
      (_, ring) = drawings[i].first_where(it => it.0 == name) else panic("that isn't its piece")
      paired_off(shapes[part], ring) else panic("a corner is over 1 mm out")
    }))
  })

  expect drawings.all(it => it.size == shapes.size)
  if shapes.size == 2 { expect gap_between(shapes[0], shapes[1]) >= F64(kerf) - 1e-9 }

  // The saw is only tried at every five degrees, so it may need a little more than the gap.
  is_one_of_them = drawings.any(it => {
    it.all(((_, ring)) => shapes.any(shape => ring.all(corner => shape.has(corner))))
  })

  if shapes.size == 2 and is_one_of_them and saw_is_tight(usual, kerf) { return }
  for i, shape in shapes { expect geometry.area(shape) == geometry.area(usual[i]) }
}

fn saw_is_tight(shapes: [Ring], kerf: Kerf) -> Bool {
  for step in 0..72 {
    way = geometry.heading(F64(5 * step).to_radians())
    if shapes[0].all(a => shapes[1].all(b => (b - a).dot(way) > F64(kerf) + 0.1)) { return false }
  }

  true
}

fn check(pavers: [SawnPaver], kerf: Kerf) {
  found = pictures(pavers, kerf)
  expect found.map(picture => picture.pavers.map(paver => Int(paver.place))) == model_lots(pavers)
  for picture in found {
    first = pavers[picture.pavers[0].place]
    expect (picture.format, picture.is_border) == (first.first.piece.format, first.is_border)
    if picture.pavers.size > 1 {
      check_picture(picture, pavers, kerf)
    } else {
      expect picture.shapes.map(shape => shape_of(shape)) == shapes_on(first).map(it => it.1)
      expect picture.strip == first.second?.1
    }
  }
}

test "a drawn patio's pictures are those of the model" (choices: Choices) {
  set_time_limit(4m)
  design = choices.design()
  pavers = cutting_list(Plan(design))
  check(pavers.filter(paver => paver.is_border), design.kerf)
  check(pavers.filter(paver => not paver.is_border), design.kerf)
}

// Patios seldom have shared pavers that differ by a millimetre, with no more room than the saw
// needs.
type Nudge = Int where 0 <= it <= 2
data Split { top: Nudge, bottom: Nudge, spare: Nudge, is_right_first: Bool, is_shared: Bool }

test "pavers that differ by a millimetre or two agree with the model" (splits: List<Split>) {
  check(
    List.filled_by(splits.size, i => {
      Split { top, bottom, spare, is_right_first, is_shared } = splits[i]
      left: List<(Int, Int)> = [(0, 0), (96 + top, 0), (96 + bottom, 100), (0, 100)]
      right = samples.box(99 + max(top, bottom) + spare / 2, 0, 200, 100)
      (first, second) = if is_right_first { (right, left) } else { (left, right) }
      if is_shared { sawn_in_two(first, second, (2 * i + 1, 2 * i + 2)) } else { sawn(first, i) }
    }),
    3,
  )
}

type Along = Int where 20 <= it <= 180
type Down = Int where 1 <= it <= 99
type Tail = Int where 0 <= it <= 15

// Rounding moves a spot by under 1 mm, and can fold a sharp corner into a tail along a side.
test "one straight cut has one picture, wherever its spots are rounded to" (
  top: Along,
  bottom: Along,
  spots: List<Down>,
  tails: (Tail, Tail),
) {
  var ragged: List<(Int, Int)> = [(0, 0), (top + tails.0, 0), (top, 0)]
  for y in spots.sorted() { ragged.push(((top * (100 - y) + bottom * y + 50) / 100, y)) }
  ragged += [(bottom, 100), (bottom + tails.1, 100), (0, 100)]
  plain: List<(Int, Int)> = [(0, 0), (top, 0), (bottom, 100), (0, 100)]
  expect pictures([sawn(ragged, 1), sawn(plain, 2)], 3).map(it => it.shapes)
    == [[sawn(plain).first.piece.marks]]
}
