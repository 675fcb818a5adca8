import json
import test_tabs { BrowserTab, css, open_blank_tab, open_tab, wait }
import ./helpers { dimensions, enter }
import ./rules/patios { circle }

with test_tabs

const notice = "The saved job couldn't be read, so this is a new one."
const kidney_size: List<Text> = ["4.81 m", "3.21 m"]

fn open_saved(text: Str?) -> BrowserTab {
  tab = open_blank_tab()
  tab.store(:local, "job", text)
  tab.visit("/")
  tab
}

test "a job that can't be read is owned up to on both screens, until the job is changed" {
  tab = open_saved("broken")
  expect dimensions(tab) == kidney_size and tab.is_visible(notice)
  wait(1m)
  for screen in ["Laying plan", "Design"] {
    tab.click(screen)
    expect tab.is_visible(notice)
  }

  tab.click("Circle")
  expect not tab.is_visible(notice)
  tab.reload()
  expect dimensions(tab) == ["3.00 m", "3.00 m"] and not tab.is_visible(notice)
}

test "there's no notice on a first visit, or on the next" {
  tab = open_saved(none)
  expect dimensions(tab) == kidney_size and not tab.is_visible(notice)
  tab.reload()
  expect not tab.is_visible(notice)
}

test "the notice can be closed, and that leaves what was saved alone" {
  tab = open_saved("broken")
  tab.click(each("OK", "Dismiss"))
  tab.click("Laying plan")
  wait(1m)
  expect not tab.is_visible(notice) and tab.stored(:local, "job") == "broken"
}

test "the notice outlasts all that leaves the job as it is, and Undo doesn't bring it back" {
  tab = open_saved("broken")
  for choice in ["Kidney", "Show cuts", "Next cut piece"] { tab.click(choice) }
  tab.press("escape")
  for _ in 0..5 { enter(tab, "Long (mm)", "1") }
  wait(1m)
  expect tab.is_visible(notice)
  tab.click("Border in buff")
  tab.click("Undo")
  expect not tab.is_visible(notice)
}

test "a change removes the notice, even if it's made in another tab or can't be saved" {
  tab = open_saved("broken")
  other = open_tab("/")
  expect other.is_visible(notice)
  other.click("Circle")
  expect not tab.is_visible(notice)

  tab.store(:local, "job", "broken")
  tab.reload()
  expect tab.is_visible(notice)
  tab.set_storage_full(true)
  tab.click("Pebble")
  expect not tab.is_visible(notice)
}

test "a tab keeps its job if the saved text is spoilt under it, and doesn't call that a new one" {
  tab = open_saved(json.encode(Job { design: circle() }))
  tab.store(:local, "job", "")
  expect dimensions(tab) == ["3.00 m", "3.00 m"] and not tab.is_visible(notice)
  tab.reload()
  expect dimensions(tab) == kidney_size and tab.is_visible(notice)
}

test "the notice stays in view at the foot of the sheet, and is kept off the paper" {
  set_time_limit(2m)
  tab = open_saved("broken")
  tab.resize(390, 800)
  tab.click("Laying plan")
  tab.scroll_by(css(".sheet > header"), 0.0, 5000.0)
  wait(1s)
  box = tab.bounding_box(css(".toast"))
  expect 0.0 <= box.y and box.y + box.height <= 800.0
  tab.set_printing(true)
  expect tab.is_visible("Setting out") and not tab.is_visible(notice)
  tab.set_printing(false)
  expect tab.is_visible(notice)
}

// The saved text is cut short, or has a run of its letters taken out or written over.
test "however a saved job is damaged, it's opened or else the page says that it wasn't" (
  start: u8,
  length: u8?,
  patch: Text,
  is_already_open: Bool,
) {
  set_time_limit(4m)
  sound = json.encode(Job { design: circle() })
  from = Int(start) * sound.size / 256
  to = length.map(it => min(from + Int(it) % 8, sound.size)) else sound.size
  damaged = "{sound[..from]}{patch.first_bytes(2)}{sound[to..]}"
  tab = open_saved(if is_already_open { sound } else { damaged })
  if is_already_open { tab.store(:local, "job", damaged) }
  expect tab.is_visible(notice) == (dimensions(tab) == kidney_size)
}
