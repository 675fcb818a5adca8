// All that the page shows of cutting back.
import json
import test_tabs { BrowserTab, css, open_tab, wait }
import ./helpers { advice, figures, listed_pavers, open_design, ring_in, whole_pavers_drawn }
import ./rules/cutting { cutting_list }
import ./rules/design { Design }
import ./rules/geometry { centroid, encloses }
import ./rules/patios { circle, half_circle, kidney, peanut }
import ./rules/pattern { Shift }
import ./rules/plan { Plan }
import ./rules/siting
import ./session { Job }

with test_tabs

fn outcome(tab: BrowserTab) -> List<Text> { tab.texts(css(".cured")) }

fn chosen(tab: BrowserTab) -> List<Text> { tab.texts(css(".cures [aria-pressed=true]")) }

test "Cut back is Off at first, and a choice can be undone, redone and reloaded" {
  set_time_limit(2m)
  tab = open_tab("/")
  expect chosen(tab) == ["Off"] and outcome(tab).is_empty()
  tab.click("Slivers")
  expect figures(tab)[2..] == ["224", "2"] and tab.count(css(".sliver-ring")) == 2
  expect outcome(tab) == ["22 cut-backs leave 2 slivers and 20 small pieces."]
  tab.click("Undo")
  expect chosen(tab) == ["Off"] and figures(tab)[1..] == ["578", "222", "24"]
  tab.click("Redo")
  tab.reload()
  expect chosen(tab) == ["Slivers"] and figures(tab)[2..] == ["224", "2"]

  wait(1s)
  tab.click("Shift the pattern")
  expect outcome(tab) == ["6 cut-backs leave 0 slivers and 19 small pieces."]
}

test "a job that was saved with no choice of Cut back opens with it Off, and no notice" {
  setting = `,"cut_back":"off"`
  saved = json.encode(Job { design: kidney() })
  expect saved.contains(setting)
  tab = open_design(circle())
  tab.store(:local, "job", saved.replace(setting, ""))
  tab.reload()
  wait(1s)
  expect chosen(tab) == ["Off"] and figures(tab)[1..] == ["578", "222", "24"]
  expect advice(tab).contains("from 24 slivers to 6.") and tab.count(css(".toast")) == 0
}

test "both screens say what each choice leaves, and the sheet is of the plan that's cut back" {
  set_time_limit(2m)
  (choice, counts, said): (Text, List<Text>, List<Text>) = each(
    ("Off", ["209", "6"], []),
    ("Slivers", ["209", "0"], ["6 cut-backs leave 0 slivers and 19 small pieces."]),
    ("Small pieces too", ["212", "0"], ["18 cut-backs leave 0 slivers and 7 small pieces."]),
  )

  tab = open_design(Design { ..kidney(), shift: Shift { along: 1, across: -53 } })
  tab.click(choice)
  for screen in ["Design", "Laying plan"] {
    tab.click(screen)
    expect figures(tab)[2..] == counts and outcome(tab) == said
    expect "{tab.count(css(".sliver-ring"))}" == counts[1]
  }

  listed = listed_pavers(tab).flat_map(names => names)
  expect "{listed.size}" == counts[0]
  expect Set.of(tab.texts(css(".piece-map .name"))).size == listed.size
  expect "{whole_pavers_drawn(tab) + listed_pavers(tab).size}" == figures(tab)[1]
}

test "strips along a wall are slid away, and then nothing is cut back" {
  shift = Shift { across: 84 }
  tab = open_design(Design { ..half_circle(), bond: :brick, angle: 0, course: :bare, shift })
  expect figures(tab)[3] == "21"
  tab.click("Slivers")
  wait(1s)
  expect outcome(tab)[0].starts_with("5 cut-backs leave 16 slivers and ")
  expect advice(tab).contains("from 16 slivers to 0.")
  tab.click("Shift the pattern")
  expect outcome(tab)[0].starts_with("0 cut-backs leave 0 slivers and ")
}

test "an offer is withdrawn when the choice changes, and the next counts small pieces" {
  set_time_limit(2m)
  tab = open_design(Design { ..peanut(), cut_back: :slivers })
  wait(1s)
  expect outcome(tab)[0].starts_with("14 cut-backs leave 0 slivers and ")
  expect not tab.is_disabled("Shift the pattern")
  tab.click("Small pieces too")
  expect tab.is_disabled("Shift the pattern")
  wait(1s)
  (promise, before) = (advice(tab), outcome(tab)[0].words().list()[6])
  tab.click("Shift the pattern")
  expect promise.contains("from {before} small pieces to {outcome(tab)[0].words().list()[6]}.")
}

test "a patio that's all behind the wall has nothing to cut back" {
  tab = open_design(Design { ..circle(), wall: 5000, cut_back: :small_pieces })
  wait(1s)
  expect outcome(tab) == ["0 cut-backs leave 0 slivers and 0 small pieces."]
}

fn upright_bricks() -> Design {
  shift = Shift { along: 105 }
  Design { ..half_circle(), bond: :brick, angle: 90, course: :bare, shift, cut_back: :slivers }
}

// The name of the cut piece that covers a spot.
fn name_at(design: Design, x: F64, y: F64) -> Text {
  cuts = cutting_list(Plan(design)).flat_map(paver => paver.cuts())
  cuts.first_where(cut => encloses(cut.piece.ring(), geometry.point(x, y)))?.name
    else panic("no cut piece is there")
}

fn said_of(tab: BrowserTab, name: Str) -> Text {
  while tab.texts(css(".inspector h2")) != ["Piece {name}"] { tab.click("Next cut piece") }
  tab.texts(css(".inspector p"))[0]
}

// The pattern's rows are 103 mm apart. This one's strip along the wall is from 1503 to 1523 down.
test "picking either of a cut-back's pieces names the other, and the sheet lists them together" {
  set_time_limit(2m)
  design = upright_bricks()
  (joined, rest) = (name_at(design, 1390, 1510), name_at(design, 1390, 1700))
  expect name_at(design, 1390, 1620) == joined and rest != joined
  tab = open_design(design)
  expect said_of(tab, joined).ends_with(". It's cut back with piece {rest}.")
  expect tab.texts(css(".inspector .measure")).count(length => length == "123") == 2
  expect said_of(tab, rest).ends_with(". It's cut back with piece {joined}.")
  expect tab.count(css(".inspector .dot")) == 0
  expect not said_of(tab, name_at(design, 1290, 1550)).contains("cut back")

  tab.click("Laying plan")
  listed = tab.texts(css(".cut-backs li"))
  expect listed.size == 16 and listed.has("{joined} and {rest}")
  expect tab.is_visible("Cut-backs: 16") and figures(tab)[2..] == ["81", "2"]
}

test "a piece that's alone says that it replaces two" {
  set_time_limit(2m)
  design = Design { ..half_circle(), angle: 0, shift: Shift { along: 150 }, cut_back: :slivers }
  name = name_at(design, 230, 1515)
  tab = open_design(design)
  expect said_of(tab, name).ends_with(". It replaces two pieces.")
  expect not said_of(tab, "B{name}").contains("replaces")
  tab.click("Laying plan")
  expect tab.texts(css(".cut-backs li")).has("{name} replaces two")
  expect outcome(tab)[0].starts_with("7 cut-backs leave 3 slivers and ")
}

test "a tie lies on each cut-back's pieces, in the garden and on the sheet's plan and map" {
  set_time_limit(2m)
  design = each(upright_bricks(), Design { ..circle(), cut_back: :small_pieces })
  plan = Plan(design)
  tab = open_design(design)
  for (screen, drawing) in [
    ("Design", "#garden"), ("Laying plan", ".overview"), ("Laying plan", ".piece-map"),
  ] {
    tab.click(screen)
    expect tab.count(css("{drawing} .ties .tie")) == plan.cut_backs.size
    for i, cut_back in plan.cut_backs {
      tie = ring_in(tab, "{drawing} .ties .tie:nth-of-type({i + 1})")
      middle = centroid(tie)
      ends = [tie[0] + tie[5], tie[2] + tie[3]].map(end => middle.mix(end / 2.0, 0.2))
      for position in [cut_back.joined, cut_back.rest else cut_back.joined] {
        expect ends.any(end => encloses(plan.field.pieces[position].ring(), end))
      }
    }
  }
}

test "the tie is in the key on both screens, and goes with Show cuts or when it's Off" {
  tab = open_design(upright_bricks())
  expect tab.count(css(".key .tie")) == 1 and tab.is_visible("Cut-back")
  tab.click("Show cuts")
  expect tab.count(css(".tie")) == 0
  tab.click("Laying plan")
  expect tab.count(css(".swatches .tie")) == 1 and tab.count(css(".cut-backs")) == 1
  tab.click("Design")
  tab.click("Off")
  for screen in ["Design", "Laying plan"] {
    tab.click(screen)
    expect tab.count(css(".tie, .cut-backs")) == 0
      and not tab.screen().lower_ascii().contains("cut-back")
  }
}

test "both screens fit a phone when pieces are cut back" {
  set_time_limit(2m)
  tab = open_design(Design { ..kidney(), cut_back: :small_pieces })
  tab.resize(360, 740)
  expect not tab.overflows_horizontally(css("html, .cures, .cures button, .key"))
  tab.click("Laying plan")
  expect not tab.overflows_horizontally(css("html"))
}

test "at 12 m, a piece can be picked and the choice changed part way through a search" {
  set_time_limit(3m)
  tab = open_design(siting.resized(Design { ..circle(), cut_back: :small_pieces }, 11_990, 11_990))
  wait(220ms)
  expect tab.count(css(".bars div")) > 1 and advice(tab).starts_with("Trying the pattern")
  tab.click("Next cut piece")
  expect tab.is_visible("Piece 1") and advice(tab).starts_with("Trying the pattern")
  tab.click("Off")
  wait(1s)
  expect advice(tab).contains("to go from {figures(tab)[3]} slivers to ")
}
