import test_tabs { BrowserTab, css, open_tab }
import ./helpers { open_design, ring_in }
import ./rules/border { Course }
import ./rules/cutting
import ./rules/design { Design }
import ./rules/order { Colour }
import ./rules/patios { circle, kidney }
import ./rules/plan { Plan }

with test_tabs

test "the border keeps its colour, and its cut pavers are marked while cuts are shown" {
  tab = open_tab("/")
  expect tab.count(css(".border[data-colour=charcoal] .cut")) == 106
  expect tab.count(css("#garden .cut-mark")) == 106 and tab.count(css(".key .cut-mark")) == 1
  tab.click("Border in terracotta")
  expect tab.count(css(".border[data-colour=terracotta] .cut")) == 106
  expect tab.count(css("#garden .cut-mark")) == 106
  tab.click("Show cuts")
  expect tab.count(css(".cut-mark")) == 0
}

// The wall leaves some of these stretchers as slivers, and lets others share.
test "a mark lies on each cut border paver that has no colour of its own, and not on paper" {
  design = Design { ..circle(), course: :stretcher, wall: 85 }
  tab = open_design(design)
  expect tab.count(css(".border .sliver")) > 0
    and tab.count(css(".border .shared:not(.sliver)")) > 0
  marks = List.filled_by(tab.count(css("#garden .cut-mark")), i => {
    geometry.centroid(ring_in(tab, "#garden .cut-mark:nth-of-type({i + 1})"))
  })

  expect marks.size == tab.count(css(".border .cut:not(.shared, .sliver)"))
  for paver in cutting.cutting_list(Plan(design)) {
    for cut in paver.cuts() {
      is_plain = paver.is_border and paver.second is none and not cut.is_sliver
      expect marks.count(mark => geometry.encloses(cut.piece.ring(), mark))
        == if is_plain { 1 } else { 0 }
    }
  }

  tab.click("Laying plan")
  expect tab.count(css(".cut-mark")) == 0
  expect rules_that_colour(tab, ".border .cut:not(.shared, .sliver)")
      .last()
      ?.contains("var(--border-cut)")
    == true
}

test "no mark on the paving is round, as the points to drag are" {
  tab = open_design(Design { ..circle(), cut_back: :slivers })
  expect tab.count(css("#garden .cut-mark")) == 92 and tab.count(css("#garden .tie")) == 11
  expect tab.count(css(".garden circle:not(.knob *, .sliver-ring, button *)")) == 0
  expect tab.count(css("#garden .knob circle")) > 0
}

const top_styles: Str = embed "../style.css"
const paving_styles: Str = embed "../styles/paving.css"
const garden_styles: Str = embed "../styles/garden.css"
const diagram_styles: Str = embed "../styles/diagram.css"
const sheet_styles: Str = embed "../styles/sheet.css"

// A test can't read a colour off a drawing. So this gives the rules that colour some elements.
fn rules_that_colour(tab: BrowserTab, elements: Str) -> List<Text> {
  var rules = List<Text>()
  for styles in [top_styles, paving_styles, garden_styles, diagram_styles, sheet_styles] {
    for rule in styles.split('}') {
      (head, some(body)) = rule.cut_last('{') else continue
      if not ["fill:", "--stone:"].any(property => body.contains(property)) { continue }
      selector = head.trim().lines().last() else panic("a rule has no selector")
      if tab.count(css("{elements}:is({selector})")) > 0 { rules.push("{selector}: {body.trim()}") }
    }
  }

  rules
}

test "in the garden, a cut border paver is coloured just as a whole one is" {
  set_time_limit(2m)
  tab = open_design(Design {
    ..kidney(),
    course: each(Course.soldier, Course.stretcher),
    wall: 400,
  })

  for colour in Colour.all {
    tab.click("Border in {colour.name}")
    whole = rules_that_colour(tab, ".border .whole")
    expect rules_that_colour(tab, ".border .cut:not(.shared, .sliver)") == whole
    expect whole.size == 1 and whole[0].contains("var(--stone)")
    [stone] = rules_that_colour(tab, ".border") else panic("the border needs just one colour")
    expect stone.contains(colour.name)
  }
}
