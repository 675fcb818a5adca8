import test_tabs { BrowserTab, css }
import ./helpers { enter, open_design }
import ./rules/cutting { cutting_list }
import ./rules/patios { circle }
import ./rules/plan { Plan }

with test_tabs

fn click_piece(tab: BrowserTab, cut: Cut) {
  middle = geometry.centroid(cut.piece.ring())
  tab.point_at(css("#garden"), middle.x, middle.y)
  tab.pointer_down()
  tab.pointer_up()
}

fn paver_where(is_wanted: fn(SawnPaver) -> Bool) -> SawnPaver {
  cutting_list(Plan(circle())).first_where(is_wanted) else panic("the circle has no such paver")
}

test "a click on a shared piece names its partner, and shows both on one paver" {
  tab = open_design(circle())
  paver = paver_where(paver => paver.second is some((cut, _)) and cut.piece.area() > 5000.0)
  [first, second] = paver.cuts() else panic("it isn't shared")
  click_piece(tab, second)
  expect tab.texts(css(".inspector h2")) == ["Piece {second.name}"]
  expect tab.texts(css(".inspector p"))
    == ["It shares a paver with piece {first.name}, and leaves room for the 3 mm saw cut."]
  expect tab.texts(css(".inspector .name")) == [first.name, second.name]
  expect tab.attribute(css(".spotlight path"), "d")
    == svg.paths([first.piece.ring(), second.piece.ring()])
  expect tab.count(css(".saw")) == 1
  tab.press("escape")
  expect tab.count(css(".inspector")) == 0 and tab.count(css(".spotlight")) == 0
}

// A taper's outer end keeps the paver's full width. Its inner end is 103 x 1300 / 1500 - 3 = 86 mm.
test "a border taper has a paver to itself, and gives the width of its narrow end" {
  tab = open_design(circle())
  click_piece(tab, paver_where(paver => paver.first.name == "B5").first)
  expect tab.texts(css(".inspector p")) == ["It has a paver to itself."]
  expect tab.texts(css(".inspector .measure")) == ["86"]
}

test "a sliver says how thin it is, and a change of design puts it away" {
  tab = open_design(circle())
  paver = paver_where(paver => paver.second is some((cut, _)) and cut.is_sliver)
  click_piece(tab, paver.cuts()[1])
  thickness = paver.cuts()[1].piece.thickness().to_int_clamped()
  expect thickness < 30
  expect tab.has_text(css(".inspector p"), "It's a sliver, just {thickness} mm across.")
  tab.click("Brick")
  expect tab.count(css(".inspector")) == 0
}

test "a shared piece gives the job's own saw cut" {
  design = Design { ..circle(), kerf: 8 }
  tab = open_design(design)
  shared = cutting_list(Plan(design)).first_where(paver => paver.second is not none)
  click_piece(tab, shared?.first else panic("no paver is shared"))
  expect tab.has_text(css(".inspector p"), "leaves room for the 8 mm saw cut.")
}

test "a wider saw cut puts away a shared paver that has no room for it" {
  tab = open_design(circle())
  paver = paver_where(it => {
    it.second is some((cut, strip)) and not strip.separates(it.first.piece, cut.piece, 10)
  })

  click_piece(tab, paver.first)
  expect tab.count(css(".inspector .saw")) == 1
  enter(tab, "Saw cut (mm)", "10")
  expect tab.count(css(".inspector")) == 0
}

test "the keys can pick a cut piece" {
  tab = open_design(circle())
  tab.press_in("Next cut piece", "enter")
  expect tab.texts(css(".inspector h2")) == ["Piece 1"] and tab.count(css(".spotlight")) == 1
}

// The circle has 72 cut pieces in its pattern, and 92 in its border.
test "the keys reach every cut piece in order, and go round both ways" {
  set_time_limit(2m)
  tab = open_design(circle())
  tab.press_in("Previous cut piece", "enter")
  expect tab.texts(css(".inspector h2")) == ["Piece B92"]
  tab.focus("Next cut piece")
  for name in List.filled_by(72, i => "{i + 1}") + List.filled_by(92, i => "B{i + 1}") {
    tab.press("enter")
    expect tab.texts(css(".inspector h2")) == ["Piece {name}"]
  }

  tab.press_in("Previous cut piece", "enter")
  expect tab.texts(css(".inspector h2")) == ["Piece B91"]
}

test "a picked piece shows its own paver, though that shares a picture on the list" {
  tab = open_design(circle())
  tab.click("Previous cut piece")
  expect tab.texts(css(".inspector :is(.measure, .name)")) == ["63", "74", "B92"]
  for _ in 0..91 { tab.click("Previous cut piece") }
  expect tab.texts(css(".inspector :is(.measure, .name)")) == ["87", "B1"]
}
