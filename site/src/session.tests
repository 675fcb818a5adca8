import test_tabs { BrowserTab, open_blank_tab, wait }
import ./helpers { dimensions }

with test_tabs

const notice = "The saved job couldn't be read, so this is a new one."
const kidney_size: List<Text> = ["4.81 m", "3.21 m"]

fn open_saved(text: Str?) -> BrowserTab {
  tab = open_blank_tab()
  tab.store(:local, "job", text)
  tab.visit("/")
  tab
}

test "a job that can't be read is owned up to on both screens, until the job is changed" {
  tab = open_saved("broken")
  expect dimensions(tab) == kidney_size and tab.is_visible(notice)
  wait(1m)
  for screen in ["Laying plan", "Design"] {
    tab.click(screen)
    expect tab.is_visible(notice)
  }

  tab.click("Circle")
  expect not tab.is_visible(notice)
  tab.reload()
  expect dimensions(tab) == ["3.00 m", "3.00 m"] and not tab.is_visible(notice)
}
