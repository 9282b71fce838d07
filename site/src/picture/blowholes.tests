import test_tabs { css, wait }
import ../page_helpers { open_page, stroke, table_column }

with test_tabs

test "each voice has a label, and those that are sounding show a note and a draft" {
  tab = open_page()
  wait(500ms)
  expect tab.texts(css(".number")) == ["1", "2", "3", "4", "5"]
  expect tab.texts(css(".sounding .number")) == ["3", "4", "5"]
  expect tab.count(css(".note")) == 3 and tab.count(css(".draft.hooting")) == 3
}

test "a 25th voice takes the labels and the spray away, and is still on the chart and the table" {
  set_time_limit(240s)
  tab = open_page()
  tab.set_frame_rate(2)
  tab.type("Coast", "Bare cliff")
  tab.click("Small brush")
  stroke(tab, [(8, 4), (16, 4), (16, 22), (63, 22)])
  tab.click("Vent")
  for column in 16..=62 by 2 { stroke(tab, [(column, 22), (column, 33)]) }
  wait(500ms)
  expect tab.count(css(".rank")) == 24 and tab.count(css(".label")) == 24
  expect tab.count(css(".draft circle")) > 0

  stroke(tab, [(16, 18), (8, 18)])
  expect tab.count(css(".rank")) == 25 and table_column(tab, "Voice").size == 25
  expect tab.count(css(".draft")) > 0
  expect tab.count(css(".label")) == 0 and tab.count(css(".draft circle")) == 0
}
