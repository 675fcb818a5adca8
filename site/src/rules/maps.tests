import ./border { Course }
import ./cutting { cutting_list }
import ./design { Design }
import ./drawn { Choices, are_apart, rectangle }
import ./geometry { Ring, distance, encloses }
import ./patios { circle, outline_through }
import ./pattern { Bond }
import ./plan { Plan }

// These are DejaVu Sans Bold's sizes, which is as wide as a browser's own lettering comes.
fn outline_of(label: Label, size: F64) -> Ring {
  width = label.cut.name.bytes.sum(letter => if letter == 'B' { 0.762 } else { 0.696 })
  rectangle(label.middle, width * size, 1.17 * size, label.degrees)
}

fn check_map(map: PieceMap, size: F64) {
  outlines = map.labels.map(label => outline_of(label, size))
  for i, label in map.labels {
    expect map.frame.holds(Bounds.of(outlines[i])) and label.degrees.abs() <= 90.0
    expect outlines[..i].all(other => are_apart(outlines[i], other))
    piece = label.cut.piece.ring()
    if label.line is some((from, to)) {
      expect encloses(outlines[i], from) and encloses(piece, to) and map.frame.surrounds(to)
      expect distance(from, to) < 6.0 * size and not outlines.any(other => encloses(other, to))
    } else {
      expect encloses(piece, label.middle)
    }
  }
}

fn check(design: Design) {
  plan = Plan(design)
  if plan.patio.is_empty() { return }
  (pavers, size) = (cutting_list(plan), lettering(design.paver()))
  found = maps(plan.bounds(), pavers, size)
  for map in found { check_map(map, size) }
  names = Set.of(found.flat_map(map => map.labels.map(label => label.cut.name)))
  expect pavers.all(paver => paver.cuts().all(cut => names.has(cut.name)))
}

test "every piece of a drawn patio has a number that can be read, on it or near it" (
  choices: Choices,
) {
  set_time_limit(4m)
  check(choices.design())
}

const smallest = Format { length: 150, width: 50 }

test "every number can be read on the largest patio, in the smallest pavers" {
  set_time_limit(2m)
  handles = [(0, 6000), (6000, 0), (11900, 6000), (6000, 11900)]
  check(Design {
    outline: outline_through(handles),
    format: smallest,
    bond: each(Bond.all),
    wall: each(none, some(6000)),
  })
}

// Its map has next to no room round the pieces.
test "every number can be read on a patio that's all but hidden by the wall" {
  wall = 3000 - each(8, 30, 100, 170, 250)
  check(Design { ..circle(), format: smallest, course: each(Course.all), wall })
}

test "sections are equal, and cover the bounds" {
  found = sections(Bounds { left: 100, top: 0, right: 1000, bottom: 500 }, 400.0, 300.0)
  expect found.size == 6
  expect found[1] == Bounds { left: 400, top: 0, right: 700, bottom: 250 }
  expect found[5] == Bounds { left: 700, top: 250, right: 1000, bottom: 500 }
}
