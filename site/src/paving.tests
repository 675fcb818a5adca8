import test_tabs { css, open_tab }

with test_tabs

test "the border keeps its colour, and its cut pavers are marked while cuts are shown" {
  tab = open_tab("/")
  expect tab.count(css(".border[data-colour=charcoal] .cut")) == 106
  expect tab.count(css("#garden .cut-mark")) == 106 and tab.count(css(".key .cut-mark")) == 1
  tab.click("Border in terracotta")
  expect tab.count(css(".border[data-colour=terracotta] .cut")) == 106
  expect tab.count(css("#garden .cut-mark")) == 106
  tab.click("Show cuts")
  expect tab.count(css(".cut-mark")) == 0
}
