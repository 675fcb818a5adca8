import test_tabs { BrowserTab, css }
import ./helpers { enter, figures, open_design }
import ./rules/patios { circle, half_circle }

with test_tabs

fn read(tab: BrowserTab) -> List<Text> {
  parts = tab.texts(css(".order tbody :is(span, strong, small)"))
  parts.chunks(4).map(row => row.join(" | "))
}

// The circle's border takes 2 pi x 1500 / 103 = 91.5 pavers, so 92. The plan has 351 in all.
// Its pieces leave 0.317 m2 for the jointing sand, which is 32.3 kg.
test "a round patio's order is as worked out by hand" {
  tab = open_design(circle())
  expect figures(tab)[1] == "351"
  expect read(tab) == [
    "Buff pavers | 259 on the plan + 13 spares | 3 packs | 300 pavers",
    "Charcoal pavers | 92 on the plan + 5 spares | 1 pack | 100 pavers",
    "Flexible edging | 10 m needed | 5 lengths | of 2 m",
    "Edging spikes | 32 needed | 1 box | of 50",
    "Type 1 sub-base | 1,797 kg needed | 3 bulk bags | of 850 kg",
    "Sharp sand | 361 kg needed | 1 bulk bag | of 850 kg",
    "Jointing sand | 33 kg needed | 2 bags | of 25 kg",
  ]
}

test "the order follows the colours, the pack, the spares and the sub-base" {
  tab = open_design(circle())
  tab.click("Border in buff")
  enter(tab, "In a pack", "351")
  enter(tab, "Spares (%)", "0")
  expect read(tab)[0] == "Buff pavers | 351 on the plan + 0 spares | 1 pack | 351 pavers"
  enter(tab, "Spares (%)", "1")
  expect read(tab)[0] == "Buff pavers | 351 on the plan + 4 spares | 2 packs | 702 pavers"
  enter(tab, "Sub-base (mm)", "150")
  expect read(tab)[3] == "Type 1 sub-base | 2,695 kg needed | 4 bulk bags | of 850 kg"
}

test "there's no edging along a wall" {
  tab = open_design(half_circle())
  expect read(tab)[2] == "Flexible edging | 5 m needed | 3 lengths | of 2 m"
}

// The 60.9 kg is worked out in rules/order.tests.
test "smaller pavers need more jointing sand" {
  tab = open_design(circle())
  enter(tab, "Long (mm)", "150")
  enter(tab, "Wide (mm)", "50")
  expect read(tab)[6] == "Jointing sand | 61 kg needed | 3 bags | of 25 kg"
}
