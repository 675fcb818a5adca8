import test_tabs { BrowserTab, css, open_tab, wait }
import ./helpers { advice, enter, figures, open_design, saved_design }
import ./rules/geometry { heading, point }
import ./rules/patios { circle, kidney, peanut }
import ./rules/pattern { Shift }

with test_tabs

fn figure(tab: BrowserTab, position: Size) -> Int {
  figures(tab)[position].to_int() else panic("not a number")
}

test "slides and costs are put in plain words" {
  expect describe(point(40.2, -24.6)) == "40 mm right and 25 mm up"
  expect describe(point(-7, 0.3)) == "7 mm left"
  expect describe(point(0, 12)) == "12 mm down"
  expect [-2, 0, 1].map(extra => describe_cost(extra))
    == ["2 pavers fewer", "as many pavers as now", "1 paver more"]
}

test "a first visit has 24 slivers, and is offered a shift to 6" {
  tab = open_tab("/")
  wait(1s)
  expect figures(tab)[1..] == ["578", "222", "24"] and advice(tab).contains("from 24 slivers to 6.")
}

test "the shift does just what its offer said, and can be undone" {
  tab = open_tab("/")
  expect advice(tab) == "Trying the pattern in 180 positions…"
    and tab.is_disabled("Shift the pattern")
  wait(1s)
  (promise, pavers, slivers) = (advice(tab), figure(tab, 1), figure(tab, 3))
  tab.click("Shift the pattern")
  expect figure(tab, 3) < slivers and tab.count(css(".cut.sliver")) == figure(tab, 3)
  slide = saved_design(tab).shift.offset().rotate(heading(45.0.to_radians()))
  expect promise
    == "Slide the pattern {describe(slide)} to go from {slivers} slivers to {figure(tab, 3)}. That uses {describe_cost(figure(tab, 1) - pavers)}."

  wait(1s)
  expect advice(tab).starts_with("None of the 180 positions tried has fewer slivers.")
  expect tab.is_disabled("Shift the pattern") and tab.count(css(".is-better")) == 0
  tab.click("Undo")
  wait(1s)
  expect advice(tab) == promise
}

test "an offer is withdrawn as soon as the design changes, even part way through a search" {
  tab = open_tab("/")
  wait(1s)
  expect not tab.is_disabled("Shift the pattern")
  tab.click("Brick")
  expect tab.is_disabled("Shift the pattern")
  wait(250ms)
  tab.click("Pebble")
  wait(1s)
  fresh = open_tab("/")
  wait(1s)
  expect advice(tab) == advice(fresh) and advice(tab).starts_with("Slide")
}

test "the bars account for every position, and mark where the pattern is now" {
  tab = open_design(circle())
  wait(1s)
  var survey = Survey(circle())
  while not survey.is_finished() { survey.try_next() }
  counts = survey.trials.map(trial => trial.score.slivers).sorted()
  (fewest, most, now) = (counts[0], counts[179], figure(tab, 3))
  expect tab.texts(css(".histogram figcaption span")) == ["{fewest}", "{most}"]
  expect tab.count(css(".bars div")) == most - fewest + 1
  expect tab.count(css(".is-better")) == now - fewest
  commonest = counts.max_by(slivers => counts.count(count => count == slivers)) else 0
  tallest = tab.attribute(css(".bars div:nth-of-type({commonest - fewest + 1}) span"), "style")
  expect tallest?.contains("100%") == true
  expect tab.attribute(css(".is-now"), "data-tip")
    == "{counts.count(count => count == now)} positions with {now} slivers"
}

test "a plan with no slivers needs no advice" {
  tab = open_design(circle())
  enter(tab, "Sliver under (mm)", "10")
  wait(1s)
  tab.click("Shift the pattern")
  expect advice(tab) == "There are no slivers on this plan." and figure(tab, 3) == 0
}

test "the keys can read a bar's count" {
  tab = open_design(circle())
  wait(1s)
  tab.press_in("Shift the pattern", "shift+tab")
  expect tab.is_focused(css(".is-now"))
}

test "the arrow keys go along the bars, and whatever has a tip can take the focus" {
  tab = open_design(circle())
  wait(1s)
  expect tab.count(css("[data-tip]:not(button, [tabindex])")) == 0
  bars = tab.count(css(".bars div"))
  tab.focus(css(".is-now"))
  for _ in 0..bars { tab.press("left") }
  for bar in 1..=bars {
    expect tab.is_focused(css(".bars div:nth-of-type({bar})"))
    tab.press("right")
  }
}

test "an offer names the first figure that falls, though a later one may rise" {
  before = Score { slivers: 1, small_pieces: 7, cut_backs: 14 }
  expect describe_gain(before, Score { slivers: 0, small_pieces: 9, cut_backs: 2 })
    == "1 sliver to 0"
  expect describe_gain(before, Score { ..before, small_pieces: 3, cut_backs: 20 })
    == "7 small pieces to 3"
  expect describe_gain(before, Score { ..before, cut_backs: 6 }) == "14 cut-backs to 6"
}

test "the bars and the offer count the slivers that are left after cutting back" {
  set_time_limit(2m)
  tab = open_design(Design { ..kidney(), cut_back: :slivers })
  wait(1s)
  expect advice(tab).contains("to go from 2 slivers to 0.")
  expect tab.attribute(css(".is-now"), "data-tip")?.ends_with(" with 2 slivers") == true
  expect tab.texts(css(".histogram figcaption span"))[0] == "0"
  tab.click("Shift the pattern")
  wait(1s)
  expect saved_design(tab).shift == Shift { along: 1, across: -53 }
  expect advice(tab) == "There are no slivers on this plan."
    and tab.is_disabled("Shift the pattern")
}

test "a plan with no slivers is still offered fewer cut-backs" {
  set_time_limit(2m)
  tab = open_design(Design { ..peanut(), cut_back: :slivers })
  wait(1s)
  expect figure(tab, 3) == 0
  expect advice(tab)
    .starts_with("Slide the pattern 38 mm right and 48 mm down to go from 14 cut-backs to 6.")
}
