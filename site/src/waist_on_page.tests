// All that the page shows of a piece with a thin waist.
import test_tabs { BrowserTab, css, wait }
import ./helpers { enter, figures, open_design }
import ./rules/design { Design }
import ./rules/patios { kidney, peanut }
import ./rules/pattern { Shift }
import ./rules/piece { Format }

with test_tabs

// Four of its pieces are thin all over. A fifth is 30 and 35 mm at its ends, and 16 between them.
fn waisted_kidney() -> Design {
  Design {
    ..kidney(),
    angle: 0,
    course: :bare,
    format: Format { length: 300, width: 100 },
    shift: Shift { along: -86, across: 35 },
  }
}

// Clicks each red ring, and gives what's said of its sliver.
fn said_of_slivers(tab: BrowserTab) -> List<Text> {
  List.filled_by(tab.count(css(".sliver-ring")), i => {
    tab.fire_event(css(".sliver-ring:nth-of-type({i + 1})"), "click")
    Text(tab.texts(css(".inspector p"))[0].cut_text(". ").1 else "")
  })
}

test "a piece with a thin waist is counted and ringed, and says how thin it is there" {
  tab = open_design(waisted_kidney())
  expect figures(tab)[1..] == ["385", "100", "5"]
  expect tab.count(css(".cut.sliver")) == 5 and tab.count(css(".sliver-ring")) == 5
  expect said_of_slivers(tab).filter(words => not words.ends_with(" mm across."))
    == ["It's a sliver, just 16 mm across at its waist."]
}

test "the bars, the offer and the laying plan count a thin waist as a sliver" {
  tab = open_design(waisted_kidney())
  wait(1s)
  expect tab.attribute(css(".is-now"), "data-tip")?.ends_with(" with 5 slivers") == true
  expect tab.has_text(css(".advice p"), "to go from 5 slivers to ")
  tab.click("Laying plan")
  expect figures(tab)[3] == "5" and tab.count(css(".overview .sliver-ring")) == 5
  expect tab.count(css(".cutting-list .sliver")) == 5
  expect Set.of(tab.texts(css(".piece-map .of-sliver"))).size == 5
}

// The piece is cut from a paver's end. It's 32 and 27 mm at its ends, and 24 between them.
test "a waist is measured along a paver as well as across it" {
  tab = open_design(Design {
    ..peanut(),
    bond: :brick,
    angle: 90,
    course: :bare,
    format: Format { length: 300, width: 200 },
    shift: Shift { along: 20, across: -68 },
  })

  expect figures(tab)[3] == "1" and not tab.is_visible("There are no slivers on this plan.")
  expect said_of_slivers(tab) == ["It's a sliver, just 24 mm across at its waist."]
}

// One piece is 45 and 31 mm at its ends, and 29 between them.
test "a piece that's only 2 mm wider on one side has no waist" {
  shift = Shift { along: -11, across: 97 }
  tab = open_design(Design { ..peanut(), angle: 90, course: :stretcher, shift })

  expect figures(tab)[3] == "8"
}

test "a waist that's just at the limit isn't a sliver" {
  tab = open_design(Design {
    ..kidney(),
    angle: 0,
    course: :stretcher,
    format: Format { length: 300, width: 150 },
    shift: Shift { along: -185, across: 57 },
  })

  enter(tab, "Sliver under (mm)", "27")
  expect figures(tab)[3] == "0" and tab.is_visible("There are no slivers on this plan.")
  enter(tab, "Sliver under (mm)", "28")
  expect figures(tab)[3] == "1"
  expect said_of_slivers(tab) == ["It's a sliver, just 27 mm across at its waist."]
}
