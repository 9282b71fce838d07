import test_tabs { css, wait }
import ../page_helpers { open_page }

with test_tabs

test "each voice has a label, and those that are sounding show a note and a draft" {
  tab = open_page()
  wait(500ms)
  expect tab.texts(css(".number")) == ["1", "2", "3", "4", "5"]
  expect tab.texts(css(".sounding .number")) == ["3", "4", "5"]
  expect tab.count(css(".note")) == 3 and tab.count(css(".draft.hooting")) == 3
}
