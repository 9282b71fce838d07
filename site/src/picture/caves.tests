import test_tabs { css }
import ../page_helpers { open_page, stroke }

with test_tabs

test "a pit in a tunnel's floor is drawn as a pool, and a closed one isn't" {
  tab = open_page()
  tab.type("Coast", "Bare cliff")
  tab.click("Small brush")
  stroke(tab, [(9, 8), (20, 8), (20, 7)])
  stroke(tab, [(30, 7)])
  expect tab.attribute(css(".pools"), "d") == "M196 279h18v12H196z"
  expect tab.attribute(css(".trapped"), "d") == "M296 279h18v12H296z"

  // The sea is drawn as far as the tunnel's end.
  expect (tab.attribute(css("#tidal-0 path"), "d") else "").contains("M-4 269h218v12")
}
