import ./design { Design }
import ./samples { block }
import ./shapes { Shape }

fn round_patio() -> Design { Design { outline: Shape.circle.outline() } }

fn bought(material: Material, design: Design, supplies: Supplies = Supplies {}) -> (Int, Int) {
  purchase = material.purchase(Plan(design), block, supplies)
  (purchase.needed, purchase.packs)
}

test "a pack is opened for one paver more, and not before" {
  expect [0, 1, 99, 100, 101].map(needed => Purchase(needed, 100).packs) == [0, 1, 1, 1, 2]
  expect Purchase(101, 100).bought() == 200
}

test "spares are rounded up before packs are" {
  expect paver_line(:buff, 95, Supplies {}).purchase == Purchase(100, 100)
  expect paver_line(:buff, 96, Supplies {}).purchase == Purchase(101, 100)
}

test "a border has its own line only if it's of another colour" {
  plan = Plan(round_patio())
  (field, border) = (plan.field.pavers.size, plan.border.pavers.size)
  expect paver_lines(plan, Supplies {}).map(line => line.counted) == [field, border]
  expect paver_lines(plan, Supplies { border_colour: :buff }).map(line => line.counted)
    == [field + border]
  expect paver_lines(Plan(Design { ..round_patio(), course: :bare }), Supplies {}).size == 1
}

// A circle of 3 m has an edge of 9.42 m and an area of 7.069 m2. With its spread it's 8.553 m2.
test "a round patio's materials are as worked out by hand" {
  expect bought(:edging, round_patio()) == (10, 5)
  expect bought(:spikes, round_patio()) == (32, 1)
  expect bought(:sub_base, round_patio()) == (1797, 3)
  expect bought(:sub_base, round_patio(), Supplies { base_depth: 75 }) == (1348, 2)
  expect bought(:bedding, round_patio()) == (361, 1)
  expect bought(:jointing, round_patio()) == (32, 2)
}

test "a patio that's all behind the wall needs nothing" {
  design = Design { ..round_patio(), wall: 5000 }
  expect Material.all.all(material => bought(material, design) == (0, 0))
}
