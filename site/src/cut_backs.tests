// All that the page shows of cutting back.
import json
import test_tabs { BrowserTab, css, open_tab, wait }
import ./helpers { circle, figures, half_circle, kidney, open_design, whole_pavers_drawn }
import ./rules/design { Design }
import ./rules/pattern { Shift }
import ./rules/shapes { Shape }
import ./session { Job }

with test_tabs

fn outcome(tab: BrowserTab) -> List<Text> { tab.texts(css(".cured")) }

fn chosen(tab: BrowserTab) -> List<Text> { tab.texts(css(".cures [aria-pressed=true]")) }

fn advice(tab: BrowserTab) -> Text { tab.texts(css(".advice p"))[0] }

test "Cut back is Off at first, and a choice can be undone, redone and reloaded" {
  tab = open_tab("/")
  expect chosen(tab) == ["Off"] and outcome(tab).is_empty()
  tab.click("Slivers")
  expect figures(tab)[2..] == ["224", "2"] and tab.count(css(".sliver-ring")) == 2
  expect outcome(tab) == ["22 cut-backs leave 2 slivers and 20 small pieces."]
  tab.click("Undo")
  expect chosen(tab) == ["Off"] and figures(tab)[1..] == ["578", "222", "24"]
  tab.click("Redo")
  tab.reload()
  expect chosen(tab) == ["Slivers"] and figures(tab)[2..] == ["224", "2"]

  wait(1s)
  tab.click("Shift the pattern")
  expect outcome(tab) == ["6 cut-backs leave 0 slivers and 19 small pieces."]
}

test "a job that was saved before there were cut-backs opens with them Off, and no notice" {
  setting = `,"cut_back":"off"`
  saved = json.encode(Job { design: kidney() })
  expect saved.contains(setting)
  tab = open_design(circle())
  tab.store(:local, "job", saved.replace(setting, ""))
  tab.reload()
  wait(1s)
  expect chosen(tab) == ["Off"] and figures(tab)[1..] == ["578", "222", "24"]
  expect advice(tab).contains("from 24 slivers to 6.") and tab.count(css(".toast")) == 0
}

test "both screens say what each choice leaves, and the sheet is of the plan that's cut back" {
  set_time_limit(2m)
  (choice, counts, said): (Text, List<Text>, List<Text>) = each(
    ("Off", ["209", "6"], []),
    ("Slivers", ["209", "0"], ["6 cut-backs leave 0 slivers and 19 small pieces."]),
    ("Small pieces too", ["212", "0"], ["18 cut-backs leave 0 slivers and 7 small pieces."]),
  )

  tab = open_design(Design { ..kidney(), shift: Shift { along: 1, across: -53 } })
  tab.click(choice)
  for screen in ["Design", "Laying plan"] {
    tab.click(screen)
    expect figures(tab)[2..] == counts and outcome(tab) == said
    expect "{tab.count(css(".sliver-ring"))}" == counts[1]
  }

  listed = tab.texts(css(".cutting-list .name"))
  expect "{listed.size}" == counts[0]
  expect Set.of(tab.texts(css(".piece-map .name"))).size == listed.size
  expect "{whole_pavers_drawn(tab) + tab.count(css(".cutting-list li"))}" == figures(tab)[1]
}

test "strips along a wall are slid away, and then nothing is cut back" {
  shift = Shift { across: 84 }
  tab = open_design(Design { ..half_circle(), bond: :brick, angle: 0, course: :bare, shift })
  expect figures(tab)[3] == "21"
  tab.click("Slivers")
  wait(1s)
  expect outcome(tab)[0].starts_with("5 cut-backs leave 16 slivers and ")
  expect advice(tab).contains("from 16 slivers to 0.")
  tab.click("Shift the pattern")
  expect outcome(tab)[0].starts_with("0 cut-backs leave 0 slivers and ")
}

test "an offer is withdrawn when the choice changes, and the next counts small pieces" {
  tab = open_design(Design { outline: Shape.peanut.outline(), cut_back: :slivers })
  wait(1s)
  expect outcome(tab)[0].starts_with("14 cut-backs leave 0 slivers and ")
  expect not tab.is_disabled("Shift the pattern")
  tab.click("Small pieces too")
  expect tab.is_disabled("Shift the pattern")
  wait(1s)
  (promise, before) = (advice(tab), outcome(tab)[0].words().list()[6])
  tab.click("Shift the pattern")
  expect promise.contains("from {before} small pieces to {outcome(tab)[0].words().list()[6]}.")
}

test "a patio that's all behind the wall has nothing to cut back" {
  tab = open_design(Design { ..circle(), wall: 5000, cut_back: :small_pieces })
  wait(1s)
  expect outcome(tab) == ["0 cut-backs leave 0 slivers and 0 small pieces."]
}
