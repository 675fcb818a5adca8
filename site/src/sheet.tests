import test_tabs { css, open_tab, wait }
import ./helpers { enter, figures, open_design, open_sheet, whole_pavers_drawn }
import ./rules/design { Design }
import ./rules/patios { circle }
import ./rules/pattern { Bond }
import ./rules/piece { Format }

with test_tabs

test "the sheet has the same figures, order and paving as the design" {
  tab = open_tab("/")
  for choice in ["Peanut", "Brick", "0°", "Stretcher"] { tab.click(choice) }
  enter(tab, "Sub-base (mm)", "150")
  shown =
    (figures(tab), tab.texts(css(".order td")), whole_pavers_drawn(tab), tab.count(css(".cut")))
  tab.click("Laying plan")
  expect not tab.is_visible("Peanut")
  expect shown
    == (figures(tab), tab.texts(css(".order td")), whole_pavers_drawn(tab), tab.count(css(".cut")))
  expect tab.is_visible("Brick at 0° with a stretcher border, in 200 × 100 mm pavers")
  expect tab.has_text(css(".assumptions"), "The sub-base is 150 mm deep")
}

test "the sheet states the job's own paver and allowances" {
  format = Format { length: 215, width: 65 }
  tab = open_sheet(Design { ..circle(), format, kerf: 5, sliver_limit: 20 })
  expect tab.is_visible("Herringbone at 45° with a soldier border, in 215 × 65 mm pavers")
  expect tab.texts(css(".assumptions li")) == [
    "Joints are 3 mm. A gap too narrow for a 5 mm piece is filled with sand.",
    "A sliver is a piece under 20 mm across, all over or at a waist. The saw cut is 5 mm.",
    "The sub-base is 100 mm deep at 2,100 kg/m³, and spreads 150 mm past the edging.",
    "The bed is 30 mm deep and the joints 60 mm, with sand at 1,700 kg/m³.",
    "The edging has a spike every 300 mm and at each end. There's none along a wall.",
  ]
}

test "a saved job's sheet is the same whichever way round its paver was entered" {
  design = Design { ..circle(), bond: each(Bond.all), wall: 400 }
  [sheet, swapped] = [(200, 160), (160, 200)].map(((length, width)) => {
    tab = open_sheet(Design { ..design, format: Format { length, width } })
    (tab.screen(), tab.attribute(css(".first-paver"), "d"))
  }) else panic("there are two sheets")

  expect sheet == swapped
}

test "the customer's name is kept" {
  tab = open_sheet(circle())
  tab.type("Customer", "Mr Okafor")
  tab.reload()
  tab.click("Laying plan")
  expect tab.value("Customer") == "Mr Okafor"
}

test "a long name isn't cut short on paper" {
  set_time_limit(2m)
  tab = open_sheet(circle())
  tab.type("Customer", "Mr and Mrs Okafor-Williams, 14 Acacia Avenue")
  tab.set_printing(true)
  expect not tab.overflows_horizontally(css(".sheet > header *"))
}

// A4 is 703 pixels wide inside its margins.
test "none of the sheet's text is cut off on paper, whatever the name" {
  set_time_limit(3m)
  name = each("Okafor & Daughters ".repeat(12) + "Ltd", "W".repeat(150))
  tab = open_sheet(Design { ..circle(), wall: 100 })
  tab.type("Customer", name)
  tab.resize(703, 1032)
  tab.set_printing(true)
  expect not tab.overflows_horizontally(css("html, .sheet :is(header, header *, p, li, dl, tbody)"))
  expect tab.screen().contains(name)
}

test "the browser's own Print gets the sheet, without the page's controls" {
  tab = open_tab("/")
  expect tab.is_visible("Print")
  tab.set_printing(true)
  expect tab.is_visible("Setting out") and not tab.is_visible("Print")
}

test "the browser's own Print takes in an entry that's still being typed" {
  tab = open_design(circle())
  tab.type("Sub-base (mm)", "200")
  tab.set_printing(true)
  expect tab.has_text(css(".assumptions"), "The sub-base is 200 mm deep")
  expect tab.is_visible("5 bulk bags")
}

test "a sheet that was left open is printed with today's date" {
  tab = open_sheet(circle())
  wait(48h)
  tab.set_printing(true)
  expect tab.texts(css("time")) == ["Mar 3, 2027"]
}

test "the Print button turns to the sheet" {
  tab = open_tab("/")
  tab.click("Print")
  expect tab.is_visible("Setting out")
}

test "a patio that's all behind the wall has nothing to lay" {
  tab = open_sheet(Design { ..circle(), wall: 5000 })
  expect tab.is_visible("The patio is all behind the wall, so there's nothing to lay.")
}
