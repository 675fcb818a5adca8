import json
import test_tabs { css, open_tab, wait }
import ./helpers { advice, dimensions, figures, open_design, whole_pavers_drawn }
import ./rules/border { Course }
import ./rules/design { Design }
import ./rules/patios { circle, half_circle }
import ./rules/plan { Plan }

with test_tabs

test "the first visit shows a kidney, with its slivers marked" {
  tab = open_tab("/")
  expect dimensions(tab) == ["4.81 m", "3.21 m"]
  expect tab.is_visible("Shares a paver") and tab.count(css(".shows-cuts .sliver-ring")) > 0
  tab.click("Show cuts")
  expect not tab.is_visible("Shares a paver") and tab.count(css(".shows-cuts")) == 0
}

test "the README's example takes the kidney from 24 slivers to none" {
  set_time_limit(2m)
  tab = open_tab("/")
  wait(1s)
  expect figures(tab) == ["11.8 m²", "578", "222", "24"]
  expect advice(tab)
    == "Slide the pattern 38 mm right and 37 mm up to go from 24 slivers to 6. That uses 2 pavers more."
  tab.click("Shift the pattern")
  tab.click("Slivers")
  for _ in 0..2 {
    expect figures(tab) == ["11.8 m²", "580", "209", "0"]
    expect tab.texts(css(".order tbody :is(span, strong, small)"))[..8] == [
      "Buff pavers", "449 on the plan + 23 spares", "5 packs", "500 pavers",
      "Charcoal pavers", "131 on the plan + 7 spares", "2 packs", "200 pavers",
    ]
    tab.click("Print")
    expect tab.is_visible("Setting out")
  }
}

test "the figures are what you'd get by counting the drawing" {
  tab = open_design(circle())
  cut = tab.count(css(".cut"))
  pavers = whole_pavers_drawn(tab) + cut - tab.count(css(".cut.shared")) / 2
  slivers = tab.count(css(".cut.sliver"))
  expect figures(tab) == ["7.1 m²", "{pavers}", "{cut}", "{slivers}"]
  expect tab.count(css(".sliver-ring")) == slivers
  expect tab.is_visible(
    "Sharing pavers between cuts saves {tab.count(css(".cut.shared")) / 2} pavers."
  )
  expect whole_pavers_drawn(tab) + cut == Plan(circle()).piece_count()
  expect dimensions(tab) == ["3.00 m", "3.00 m"]
}

test "the circle's 92 tapered soldiers are marked as cut" {
  tab = open_design(circle())
  expect tab.count(css(".shows-cuts .cut.border-cut")) == 92 and tab.is_visible("Cut border")
}

test "every cut piece is of a kind that the key shows, on both screens" {
  tab = open_design(Design { ..circle(), course: each(Course.all), wall: 100 })
  for screen in ["Design", "Laying plan"] {
    tab.click(screen)
    kinds = List.filled_by(tab.count(css(".swatches li")), i => {
      swatch = tab.attribute(css(".swatches li:nth-of-type({i + 1})"), "class") else ""
      swatch.replace("is-", ".")
    })

    expect "{tab.count(css(".shows-cuts .cut:is({kinds.join(", ")})"))}" == figures(tab)[2]
  }
}

test "a patio against a wall is measured from the wall" {
  tab = open_design(half_circle())
  expect figures(tab)[0] == "3.5 m²"
  expect dimensions(tab) == ["3.00 m", "1.50 m"]
}

test "a saved outline that can't be paved is set aside" {
  tab = open_tab("/")
  handles = `[{"x":0,"y":0},{"x":200,"y":0},{"x":0,"y":200}]`
  tab.store(:local, "job", `{"design":{"outline":{"handles":` + handles + "}}}")
  tab.reload()
  expect dimensions(tab) == ["4.81 m", "3.21 m"]
}

test "a saved job with a setting that's out of range is set aside" {
  saved = json.encode(session.Job { design: circle() })
  for (setting, bad) in [(`"kerf":3`, `"kerf":0`), (`"pack_size":100`, `"pack_size":0`)] {
    tab = open_design(circle())
    expect dimensions(tab) == ["3.00 m", "3.00 m"] and saved.contains(setting)
    tab.store(:local, "job", saved.replace(setting, bad))
    tab.reload()
    expect dimensions(tab) == ["4.81 m", "3.21 m"]
  }
}

test "a patio that's all behind the wall says so" {
  tab = open_design(Design { ..circle(), wall: 5000 })
  expect tab.is_visible("The patio is all behind the wall. Pull it out, or move the wall.")
  expect figures(tab) == ["0.0 m²", "0", "0", "0"] and dimensions(tab).is_empty()
}

test "both screens fit a phone" {
  tab = open_tab("/")
  tab.resize(360, 740)
  expect tab.bounding_box(css(".garden")).y < 120.0
  expect not tab.overflows_horizontally(css("html"))
  tab.click("Laying plan")
  expect not tab.overflows_horizontally(css("html"))
}

test "the page survives being used at random" {
  set_time_limit(3m)
  tab = open_design(circle())
  tab.run_random_steps(60)
  expect tab.is_visible("Curved Patio Paver Cuts")
}
