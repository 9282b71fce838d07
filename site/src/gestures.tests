// What the page tests share.
import test_tabs { BrowserTab, css }

pub fn point(tab: BrowserTab, column: Int, row: Int) {
  tab.point_at(css("#cliff"), F64(column * 10 + 5), F64(355 - row * 10))
}

pub fn stroke(tab: BrowserTab, places: [(Int, Int)]) {
  for i, (column, row) in places {
    point(tab, column, row)
    if i == 0 { tab.pointer_down() }
  }

  tab.pointer_up()
}

pub fn carving(tab: BrowserTab) -> (Text?, Text?) {
  (tab.attribute(css(".walls"), "d"), tab.attribute(css(".cracks"), "d"))
}

pub fn count_trapped(tab: BrowserTab) -> Int { tab.count(css(".pocket.trapped")) }
