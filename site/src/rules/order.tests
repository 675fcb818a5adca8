import ./design { Design }
import ./drawn { Choices }
import ./geometry { Bounds, Point, around, distance }
import ./patios { circle, half_circle, kidney, outline_through, peanut }
import ./piece { Format }

fn bought(material: Material, design: Design, supplies: Supplies = Supplies {}) -> (Int, Int) {
  purchase = material.purchase(Plan(design), supplies)
  (purchase.needed, purchase.packs)
}

test "a pack is opened for one paver more, and not before" {
  expect [0, 1, 99, 100, 101].map(needed => Purchase(needed, 100).packs) == [0, 1, 1, 1, 2]
  expect Purchase(101, 100).bought() == 200
}

test "spares are rounded up before packs are" {
  expect paver_line(:buff, 95, Supplies {}).purchase == Purchase(100, 100)
  expect paver_line(:buff, 96, Supplies {}).purchase == Purchase(101, 100)
}

test "a border has its own line only if it's of another colour" {
  plan = Plan(circle())
  (field, border) = (plan.field.pavers.size, plan.border.pavers.size)
  expect paver_lines(plan, Supplies {}).map(line => line.counted) == [field, border]
  expect paver_lines(plan, Supplies { border_colour: :buff }).map(line => line.counted)
    == [field + border]
  expect paver_lines(Plan(Design { ..circle(), course: :bare }), Supplies {}).size == 1
}

// A circle of 3 m has an edge of 9.42 m and an area of 7.069 m2. With its spread it's 8.553 m2.
test "a round patio's materials are as worked out by hand" {
  expect bought(:edging, circle()) == (10, 5)
  expect bought(:spikes, circle()) == (32, 1)
  expect bought(:sub_base, circle()) == (1797, 3)
  expect bought(:sub_base, circle(), Supplies { base_depth: 75 }) == (1348, 2)
  expect bought(:bedding, circle()) == (361, 1)
}

// With no border, joints are 1 - 200 x 100 / (203 x 103) = 4.35% of 7.069 m2, which is 31.3 kg.
test "jointing sand fills the pattern's joints" {
  expect bought(:jointing, Design { ..circle(), course: :bare }) == (32, 2)
}

// There's room for 2 pi x 1350 / 53 = 160 soldiers, which cover 1.200 m2 of a band of 1.368 m2.
// Joints are 7.51% of the 5.700 m2 inside that. So there's 0.597 m2 to fill, which is 60.9 kg.
test "jointing sand fills a border's joints, which fan out" {
  design = Design { ..circle(), format: Format { length: 150, width: 50 } }
  expect bought(:jointing, design) == (61, 3)
}

// The half circle's 4.71 m of edging has 16 gaps between its spikes.
test "edging that stops at a wall has a spike at both ends" {
  expect bought(:spikes, half_circle()) == (17, 1)
}

test "a patio that's all behind the wall needs nothing" {
  design = Design { ..circle(), wall: 5000 }
  expect Material.all.all(material => bought(material, design) == (0, 0))
}

// What follows measures a drawn patio from its curve and its wall, with none of the plan's code.

fn wall_level(design: Design) -> F64 { design.wall.map(level => F64(level)) else -1e6 }

// The stretches of a level line that are inside the curve.
fn stretches_inside(curve: [Point], y: F64) -> List<(F64, F64)> {
  var crossings = List<F64>()
  for i, from in curve {
    to = around(curve, i + 1)
    if (from.y > y) != (to.y > y) {
      crossings.push(from.mix(to, (y - from.y) / (to.y - from.y)).x)
    }
  }

  crossings.sort_with((a, b) => a < b)
  crossings.chunks(2).map(ends => (ends[0], ends[1]))
}

fn length_covered(take stretches: List<(F64, F64)>) -> F64 {
  stretches.sort_with((a, b) => a.0 < b.0)
  var length = 0.0, reached = -F64.infinity()
  for (from, to) in stretches {
    length += max(0.0, to - max(from, reached))
    reached = max(reached, to)
  }

  length
}

// The square metres in front of the wall that are within a margin of the patio, added up in strips.
fn ground_area(design: Design, margin: F64) -> F64 {
  curve = design.outline.curve()
  edge = curve.filter(corner => corner.y > wall_level(design))
  bounds = Bounds.of(curve).grown(margin)
  strip = 4.0
  var area = 0.0, y = max(bounds.top, wall_level(design)) + strip / 2.0
  while y < bounds.bottom {
    var stretches = stretches_inside(curve, y)
    for corner in edge {
      if (corner.y - y).abs() >= margin { continue }
      reach = (margin * margin - (corner.y - y) * (corner.y - y)).sqrt()
      stretches.push((corner.x - reach, corner.x + reach))
    }

    area += length_covered(stretches) * strip
    y += strip
  }

  area / 1e6
}

// The length of each stretch of the curve that's in front of a wall at this level.
fn runs_past(curve: [Point], level: F64) -> List<F64> {
  start = curve.find_where(corner => corner.y <= level) else return [geometry.perimeter(curve)]
  var runs = List<F64>(), run = 0.0
  for i in start..start + curve.size {
    (from, to) = (around(curve, i), around(curve, i + 1))
    (high, low) = (min(from.y, to.y), max(from.y, to.y))
    if low <= level { continue }
    run += distance(from, to) * if high > level { 1.0 } else { (low - level) / (low - high) }
    if to.y <= level { runs.push(replace(edit run, 0.0)) }
  }

  runs
}

// Drives a spike every 300 mm along each run, and one at its far end if that's against the wall.
fn spikes_along(runs: [F64], error: F64, design: Design) -> F64 {
  var spikes = 0.0
  for run in runs {
    var reached = 0.0
    while reached < run + error {
      spikes += 1.0
      reached += 300.0
    }

    if run != geometry.perimeter(design.outline.curve()) { spikes += 1.0 }
  }

  spikes
}

// Strips can be out by about this many square metres.
const area_error = 0.003

fn expect_materials_to_suit(design: Design, base_depth: BaseDepth) {
  plan = Plan(design)
  needs = Material.all.map(material => F64(material.purchase(plan, Supplies { base_depth }).needed))
  [edging, spikes, sub_base, bedding, jointing] = needs else panic("a material isn't measured here")

  // A wall that grazes the curve can be taken either way.
  curve = design.outline.curve()
  least = runs_past(curve, wall_level(design) + 0.05)
  most = runs_past(curve, wall_level(design) - 0.05)
  metres = (most.sum(run => run) + 1.0) / 1000.0
  expect (least.sum(run => run) - 1.0) / 1000.0 <= edging < metres + 1.0

  spike_counts = [spikes_along(least, -1.0, design), spikes_along(most, 1.0, design)]
  expect min(spike_counts[0], spike_counts[1]) <= spikes <= max(spike_counts[0], spike_counts[1])

  // A square metre of bed is 51 kg of sand, and one of joints is 102 kg.
  area = ground_area(design, 0.0)
  expect (area - area_error) * 51.0 <= bedding < (area + area_error) * 51.0 + 1.0
  stone = (plan.field.pieces + plan.border.pieces).sum(piece => geometry.area(piece.ring())) / 1e6
  expect (area - stone - area_error) * 102.0 <= jointing < (area - stone + area_error) * 102.0 + 1.0

  // The sub-base fills the hole, and allows no more than a full band and a disc for each run.
  per_square_metre = 2.1 * F64(base_depth)
  expect sub_base >= (ground_area(design, 150.0) - area_error) * per_square_metre
  generous = area + area_error + 0.15 * metres + 0.071 * F64(max(least.size, most.size))
  expect sub_base < generous * per_square_metre + 1.0
}

test "a drawn patio's materials are enough, with little over" (choices: Choices, depth: BaseDepth) {
  set_time_limit(4m)
  expect_materials_to_suit(choices.design(), depth)
}

test "a patio that a wall cuts in two has materials for both parts" {
  for wall in [2400, 2450, 2600] {
    design = Design { ..peanut(), wall }
    expect Plan(design).patio.size == 2
    expect_materials_to_suit(design, 300)

    // Each part has its own band of sub-base, and its own disc of 0.0707 m2 for the corners.
    edge = runs_past(design.outline.curve(), F64(wall)).sum(run => run) / 1000.0
    area = ground_area(design, 0.0) + 0.15 * edge + 2.0 * 0.0707
    expect F64(bought(:sub_base, design).0).is_near(area * 210.0, 1.5)
  }
}

test "a hollow that opens onto the wall has edging, and a sub-base under that" {
  design = Design { ..kidney(), wall: 300 }
  expect Plan(design).patio.size == 1 and runs_past(design.outline.curve(), 300.0).size == 2
  expect_materials_to_suit(design, 300)
}

test "a wall that just grazes the top or the bottom of the patio leaves a sound order" {
  for wall in [-3, 0, 1, 2990, 2997, 2999, 3000] {
    expect_materials_to_suit(Design { ..circle(), wall }, 100)
  }
}

// A circle of 12 m has an edge of 37.70 m and an area of 113.1 m2. With its spread it's 118.8 m2.
test "the largest order is as worked out by hand" {
  set_time_limit(2m)
  handles = [(-6000, 0), (0, -6000), (6000, 0), (0, 6000)]
  plan =
    Plan(Design { outline: outline_through(handles), format: Format { length: 150, width: 50 } })
  supplies = Supplies { border_colour: :buff, pack_size: 1, spare_percent: 25, base_depth: 300 }
  packs =
    [Material.edging, :spikes, :sub_base, :bedding].map(it => it.purchase(plan, supplies).packs)
  expect packs == [19, 3, 89, 7]

  // Each paver covers 153 x 53 mm, which makes 13,947 before any is wasted in cutting.
  expect 13_947 < plan.paver_count() < 14_200
  expect paver_lines(plan, supplies).map(line => line.purchase.packs)
    == [(plan.paver_count() * 5).ceil_div(4)]
}
