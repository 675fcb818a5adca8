import json
import test_tabs { BrowserTab, open_blank_tab, wait }
import ./helpers { circle, dimensions }

with test_tabs

const notice = "The saved job couldn't be read, so this is a new one."
const kidney_size: List<Text> = ["4.81 m", "3.21 m"]

fn open_saved(text: Str?) -> BrowserTab {
  tab = open_blank_tab()
  tab.store(:local, "job", text)
  tab.visit("/")
  tab
}

test "a job that can't be read is owned up to on both screens, until the job is changed" {
  tab = open_saved("broken")
  expect dimensions(tab) == kidney_size and tab.is_visible(notice)
  wait(1m)
  for screen in ["Laying plan", "Design"] {
    tab.click(screen)
    expect tab.is_visible(notice)
  }

  tab.click("Circle")
  expect not tab.is_visible(notice)
  tab.reload()
  expect dimensions(tab) == ["3.00 m", "3.00 m"] and not tab.is_visible(notice)
}

// The saved text is cut short, or has a run of its letters taken out or written over.
test "however a saved job is damaged, it's opened or else the page says that it wasn't" (
  start: u8,
  length: u8?,
  patch: Text,
  is_already_open: Bool,
) {
  set_time_limit(4m)
  sound = json.encode(Job { design: circle() })
  from = Int(start) * sound.size / 256
  to = length.map(it => min(from + Int(it) % 8, sound.size)) else sound.size
  damaged = "{sound[..from]}{patch.first_bytes(2)}{sound[to..]}"
  tab = open_saved(if is_already_open { sound } else { damaged })
  if is_already_open { tab.store(:local, "job", damaged) }
  expect tab.is_visible(notice) == (dimensions(tab) == kidney_size)
}
