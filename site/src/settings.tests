import test_tabs { css, open_tab }
import ./helpers { circle, dimensions, enter, figures, open_design, saved_design }
import ./rules/design { Design }
import ./rules/piece { Format }
import ./rules/plan { Plan }

with test_tabs

test "each choice changes its own part of the design, and the plan follows" {
  tab = open_tab("/")
  for choice in ["Circle", "Brick", "90°", "Stretcher"] { tab.click(choice) }
  enter(tab, "Long (mm)", "215")
  enter(tab, "Wide (mm)", "65")
  enter(tab, "Saw cut (mm)", "5")
  enter(tab, "Sliver under (mm)", "20")
  expected = Design {
    ..circle(),
    bond: :brick,
    angle: 90,
    course: :stretcher,
    format: Format { length: 215, width: 65 },
    kerf: 5,
    sliver_limit: 20,
  }

  expect saved_design(tab) == expected
  expect figures(tab)[1] == "{Plan(expected).paver_count()}"
  expect tab.texts(css("[aria-pressed=true]:not([data-colour])")) == ["Brick", "90°", "Stretcher"]
}

test "choosing what's already chosen leaves nothing to undo" {
  tab = open_tab("/")
  tab.click("Kidney")
  tab.click("Herringbone")
  expect tab.is_disabled("Undo")
}

test "the colours go to the right pavers, and there's none to choose without a border" {
  tab = open_tab("/")
  tab.click("Paving in silver")
  tab.click("Border in terracotta")
  expect tab.attribute(css(".paving .field"), "data-colour") == "silver"
  expect tab.attribute(css(".paving .border"), "data-colour") == "terracotta"
  tab.click("None")
  expect not tab.is_visible("Border in terracotta") and tab.count(css(".border .cut")) == 0
}

// An ellipse of 5 m by 4 m has an area of 15.7 m2, and a curve through four points is close to one.
test "a typed size is the size that's paved" {
  tab = open_design(circle())
  enter(tab, "Width (m)", "5")
  enter(tab, "Depth (m)", "4")
  expect dimensions(tab) == ["5.00 m", "4.00 m"]
  expect figures(tab)[0].starts_with("15.")
}

test "against a wall, a typed depth is measured from the wall" {
  tab = open_design(circle())
  tab.click("Against a house wall")
  expect dimensions(tab) == ["3.00 m", "2.00 m"] and tab.value("Depth (m)") == "2.00"
  enter(tab, "Depth (m)", "2.6")
  expect dimensions(tab) == ["3.00 m", "2.60 m"]
  tab.click("Pebble")
  expect tab.is_checked("Against a house wall") and tab.count(css(".house-wall")) == 1
  tab.click("Against a house wall")
  expect tab.count(css(".house-wall")) == 0
}

test "a size that can't be paved is refused, and the field goes back" {
  tab = open_tab("/")
  enter(tab, "Depth (m)", "0.9")
  expect tab.is_visible("That bend is too tight to pave. The least radius is 400 mm.")
  expect tab.value("Depth (m)") == "3.21" and tab.is_disabled("Undo")
}

test "entries that are blank, out of range or not numbers change nothing" {
  tab = open_tab("/")
  before = figures(tab)
  for label in ["Width (m)", "Long (mm)", "Saw cut (mm)", "In a pack"] {
    for entry in ["", "0", "-3", "99999", "lots"] { enter(tab, label, entry) }
  }

  expect figures(tab) == before and tab.is_disabled("Undo")
}
