import test_tabs { css, wait }
import ../page_helpers { draw_sluice, open_gated, open_twins, table_column }

with test_tabs

test "a sluice that's dragged from rock to rock is a gate in just the tunnel, with its letter" {
  tab = open_gated()
  expect tab.attribute(css(".gate"), "d") == "M300 310h10v10H300zM300 300h10v10H300z"
  draw_sluice(tab, "C", 14)
  expect tab.texts(css(".plate")) == ["A", "C"]
  draw_sluice(tab, "B", 30)
  expect tab.texts(css(".plate")) == ["B", "C"]
  for _ in 0..3 { tab.click("Undo") }
  expect tab.count(css(".gate")) == 0
}

test "the keyboard draws a sluice, one cell wide, in the letter that's chosen" {
  (key, letter) = each(("s", "A"), ("2", "B"), ("3", "C"))
  tab = open_twins()
  tab.click("Large brush")
  tab.press_in(css("#cliff"), key)
  for _ in 0..11 { tab.press("down") }
  for _ in 0..5 { tab.press("shift+down") }
  expect tab.attribute(css(".gate"), "d") == "M320 310h10v10H320zM320 300h10v10H320z"
  expect tab.texts(css(".plate")) == [letter]
}

test "a bay's water is drawn at its own height, and only in the bay" {
  tab = open_gated()
  wait(2s)

  // The sea is at its crest, and the bay, 2 s behind, is passing 6 m.
  expect table_column(tab, "Pocket") == ["14.0 m³", "16.0 m³"]
  expect (tab.attribute(css("g:not([data-letter]) > .surface"), "d") else "").ends_with(
    "L110.0 230.0H640"
  )
  expect tab.attribute(css(`[data-letter="A"] > .surface`), "d") == "M0 240.0H640"
  expect (tab.attribute(css("#tidal-0 path"), "d") else "").contains("M-4 309h308v12")
  expect (tab.attribute(css("#tidal-1 path"), "d") else "").starts_with("M306 309h138v12")
}
