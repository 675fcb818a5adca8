import test_tabs { BrowserTab, css, open_tab, wait }
import ./helpers { dimensions, enter, figures, open_design, saved_design }
import ./rules/design { Design }
import ./rules/patios { circle }
import ./rules/piece { Format }
import ./rules/plan { Plan }

with test_tabs

test "each choice changes its own part of the design, and the plan follows" {
  tab = open_tab("/")
  for choice in ["Circle", "Brick", "90°", "Stretcher"] { tab.click(choice) }
  enter(tab, "Long (mm)", "215")
  enter(tab, "Wide (mm)", "65")
  enter(tab, "Saw cut (mm)", "5")
  enter(tab, "Sliver under (mm)", "20")
  expected = Design {
    ..circle(),
    bond: :brick,
    angle: 90,
    course: :stretcher,
    format: Format { length: 215, width: 65 },
    kerf: 5,
    sliver_limit: 20,
  }

  expect saved_design(tab) == expected
  expect figures(tab)[1] == "{Plan(expected).paver_count()}"
  expect tab.texts(css("[aria-pressed=true]:not([data-colour])"))
    == ["Brick", "90°", "Stretcher", "Off"]
}

test "a paver that's entered wider than it's long is laid by its longer side, and stays as typed" {
  tab = open_tab("/")
  tab.click("Circle")
  enter(tab, "Long (mm)", "160")
  enter(tab, "Wide (mm)", "200")
  for _ in 0..2 {
    expect figures(tab)[1..] == ["223", "116", "8"]
    expect tab.has_text(css(".order"), "165 on the plan")
      and tab.has_text(css(".order"), "58 on the plan")
    expect tab.value("Long (mm)") == "160" and tab.value("Wide (mm)") == "200"
    tab.reload()
  }

  tab.click("Laying plan")
  expect tab.is_visible("Herringbone at 45° with a soldier border, in 200 × 160 mm pavers")
}

test "choosing what's already chosen leaves nothing to undo" {
  tab = open_tab("/")
  tab.click("Kidney")
  tab.click("Herringbone")
  expect tab.is_disabled("Undo")
}

test "the colours go to the right pavers, and there's none to choose without a border" {
  tab = open_tab("/")
  tab.click("Paving in silver")
  tab.click("Border in terracotta")
  expect tab.attribute(css(".paving .field"), "data-colour") == "silver"
  expect tab.attribute(css(".paving .border"), "data-colour") == "terracotta"
  tab.click("None")
  expect not tab.is_visible("Border in terracotta") and tab.count(css(".border .cut")) == 0
}

// An ellipse of 5 m by 4 m has an area of 15.7 m2, and a curve through four points is close to one.
test "a typed size is the size that's paved" {
  tab = open_design(circle())
  enter(tab, "Width (m)", "5")
  enter(tab, "Depth (m)", "4")
  expect dimensions(tab) == ["5.00 m", "4.00 m"]
  expect figures(tab)[0].starts_with("15.")
}

test "against a wall, a typed depth is measured from the wall" {
  tab = open_design(circle())
  tab.click("Against a house wall")
  expect dimensions(tab) == ["3.00 m", "2.00 m"] and tab.value("Depth (m)") == "2.00"
  enter(tab, "Depth (m)", "2.6")
  expect dimensions(tab) == ["3.00 m", "2.60 m"]
  tab.click("Pebble")
  expect tab.is_checked("Against a house wall") and tab.count(css(".house-wall")) == 1
  tab.click("Against a house wall")
  expect tab.count(css(".house-wall")) == 0
}

test "a size that can't be paved is refused, and the field goes back" {
  tab = open_tab("/")
  enter(tab, "Depth (m)", "0.9")
  expect tab.is_visible("That bend is too tight to pave. The least radius is 400 mm.")
  expect tab.value("Depth (m)") == "3.21" and tab.is_disabled("Undo")
}

// A third of the outline is behind the wall, so it would be 13.5 m deep in all.
test "a depth that's refused for the part behind the wall says so" {
  tab = open_tab("/")
  tab.click("Against a house wall")
  enter(tab, "Depth (m)", "9")
  expect tab.is_visible(
    "A patio can be 12 m across at most. The outline behind the wall counts too."
  )
}

test "entries that are blank, out of range or not numbers change nothing" {
  tab = open_tab("/")
  before = figures(tab)
  for label in ["Width (m)", "Long (mm)", "Saw cut (mm)", "In a pack"] {
    for entry in ["", "0", "-3", "99999", "lots"] { enter(tab, label, entry) }
  }

  expect figures(tab) == before and tab.is_disabled("Undo")
}

// All that's newly written on the page after an entry, which has to leave the job as it was.
fn told(tab: BrowserTab, label: Str, entry: Str) -> List<Text> {
  wait(10s)
  before = tab.screen().lines().map(line => Text(line))
  enter(tab, label, entry)
  expect tab.is_disabled("Undo")
  tab.screen()
    .lines()
    .filter(line => not before.has(line))
    .map(line => line.replace(" [Dismiss: ×]", ""))
}

data Limits { label: Str, least: Int, most: Int, sentence: Str }

const limits = [
  Limits { label: "Long (mm)", least: 150, most: 300, sentence: "A paver is 150 to 300 mm long." },
  Limits { label: "Wide (mm)", least: 50, most: 200, sentence: "A paver is 50 to 200 mm wide." },
  Limits { label: "In a pack", least: 1, most: 2000, sentence: "A pack holds 1 to 2,000 pavers." },
  Limits { label: "Saw cut (mm)", least: 1, most: 10, sentence: "A saw cut is 1 to 10 mm wide." },
  Limits {
    label: "Sliver under (mm)",
    least: 10,
    most: 50,
    sentence: "The limit for a sliver is 10 to 50 mm.",
  },
  Limits { label: "Spares (%)", least: 0, most: 25, sentence: "Allow 0 to 25% for spares." },
  Limits {
    label: "Sub-base (mm)",
    least: 50,
    most: 300,
    sentence: "A sub-base is 50 to 300 mm deep.",
  },
]

test "a number that's out of range is refused with the range, and the field goes back" {
  tab = open_design(circle())
  for field in limits {
    for entry in [field.least - 1, field.most + 1, field.most * 2, Int.max_value()] {
      expect told(tab, field.label, "{entry}") == [field.sentence]
    }
  }
}

test "both ends of each range are accepted and saved" {
  set_time_limit(2m)
  tab = open_design(circle())
  for field in limits {
    for entry in [field.least, field.most] {
      enter(tab, field.label, " {entry.with_commas()} ")
      tab.reload()
      expect tab.value(field.label) == "{entry}"
    }
  }
}

test "an entry that isn't a whole number is refused in those words" {
  tab = open_design(circle())
  for entry in ["", "lots", "2.5", "0,5"] {
    expect told(tab, "Saw cut (mm)", entry) == ["Saw cut (mm) needs a whole number."]
  }
}

test "a size is refused in words if it's too large or isn't metres, and may have a comma" {
  tab = open_design(circle())
  expect told(tab, "Width (m)", "12.01") == ["A patio can be 12 m across at most."]
  for entry in ["", "lots", "3.456", "3,456"] {
    expect told(tab, "Width (m)", entry) == ["Width (m) needs a number of metres, such as 4.25."]
  }

  enter(tab, "Width (m)", "3,5")
  expect dimensions(tab) == ["3.50 m", "3.00 m"]
}

type WayOut = sheet_tab | print_button | browser_print

// The fields are found on the page, so that one which is added later is tried too.
test "no field loses what's typed in it, however the sheet is reached" {
  set_time_limit(3m)
  way = each(WayOut.all)
  tab = open_design(circle())
  labels = tab.texts(css(".settings label:has(input:not([type=checkbox]))"))
  expect labels.size >= 9
  for label in labels {
    entry = (tab.value(label).to_float() else panic("not a number")) + 1.0
    tab.type(label, entry.to_fixed(0))
    match way {
      :sheet_tab => tab.click("Laying plan")
      :print_button => tab.click("Print")
      :browser_print => {
        tab.set_printing(true)
        tab.set_printing(false)
      }
    }

    expect tab.is_visible("Setting out")
    tab.click("Design")
    expect tab.value(label).to_float() == entry
  }
}
