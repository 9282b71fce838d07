// What the page tests share.
import test_tabs { BrowserTab, css, open_blank_tab, wait }
import ./coasts/presets { Preset }
import ./rules/sketches { twins_code }

// Frames are slow to paint without a GPU, so the tests make do with ten a second.
pub fn open_page(address: Str = "/", browser: Str = "tab") -> BrowserTab {
  tab = open_blank_tab(browser: browser)
  tab.set_frame_rate(10)
  tab.visit(address)
  tab
}

pub fn open_phone(width: Int, address: Str) -> BrowserTab {
  tab = open_blank_tab()
  tab.add_touch_screen()
  tab.set_frame_rate(10)
  tab.visit(address)
  tab.resize(width, 800)
  tab
}

pub fn point(tab: BrowserTab, column: Int, row: Int) {
  tab.point_at(css("#cliff"), F64(column * 10 + 5), F64(355 - row * 10))
}

pub fn stroke(tab: BrowserTab, squares: [(Int, Int)]) {
  for i, (column, row) in squares {
    point(tab, column, row)
    if i == 0 { tab.pointer_down() }
  }

  tab.pointer_up()
}

pub fn carving(tab: BrowserTab) -> (Text?, Text?) {
  (tab.attribute(css(".walls"), "d"), tab.attribute(css(".cracks"), "d"))
}

pub fn menu(tab: BrowserTab) -> List<Text> { tab.texts(css(`[aria-label="Coast"] option`)) }

pub fn shared_menu(tab: BrowserTab) -> List<Text> { menu(tab)[Preset.all.size..] }

pub fn count_trapped(tab: BrowserTab) -> Int { tab.count(css(".pocket.trapped")) }

// Flattens the swells, and stands the tide at this height, which has to be within its range.
pub fn becalm(tab: BrowserTab, centimeters: Int) {
  for swell in 1..tab.count(css(".rhythm")) { tab.type("Swell {swell} height", "0") }
  tab.type("Low water", "{centimeters}")
  tab.type("High water", "{centimeters}")
  wait(3s)
}

// Those of Three Sisters, which has every kind.
pub const coast_sliders: List<Text> = [
  "Swell 1 height", "Swell 1 period", "Swell 2 height", "Swell 2 period", "Swell 3 height",
  "Swell 3 period", "Low water", "High water", "Tide period", "Sluice A late by",
  "Sluice B late by", "Sluice C late by",
]

pub fn open_twins() -> BrowserTab { open_page(address: "/#{twins_code}") }

// Drags a sluice from rock to rock across the twins' tunnel.
pub fn draw_sluice(tab: BrowserTab, letter: Str, column: Int) {
  tab.click("Sluice")
  tab.click(letter)
  stroke(tab, [(column, 8), (column, 1)])
}

pub fn open_gated() -> BrowserTab {
  tab = open_twins()
  draw_sluice(tab, "A", 30)
  tab
}

// The figure beside a slider.
pub fn reading(tab: BrowserTab, slider: Str) -> Text {
  tab.texts(css("label:has([aria-label='{slider}']) .reading")).join(", ")
}

const headings: List<Str> = [
  "Voice", "Now", "Note", "Pocket", "Vent", "Awake from", "As the water rises",
]

// What the table of voices has under this heading, from voice 1 down.
pub fn table_column(tab: BrowserTab, heading: Str) -> List<Text> {
  index = headings.find(heading) else panic("the table has no such heading")
  tab.texts(css("tbody tr > :nth-child({index + 1})"))
}

// Presses Share, and returns the link that it copies.
pub fn share(tab: BrowserTab) -> Text {
  tab.set_clipboard("")
  tab.click("Share")
  link = tab.copied() else ""
  expect not link.is_empty()
  link
}

// A test's tab takes an address with no site in front.
pub fn address_in(link: Str) -> Text { "/#{link.cut('#').1 else ""}" }

// A coast in Fog, which can be told from others by its first swell. "2304r" is uncarved rock.
pub fn fog_code(height: Int, period: Int = 70, cliff: Str = "2304r") -> Text {
  "fog.300-850-120.{height}-{period}_70-43.{cliff}"
}

pub fn fog_link(height: Int, period: Int = 70, cliff: Str = "2304r") -> Text {
  "/#{fog_code(height, period: period, cliff: cliff)}"
}

// Two shafts, 1 cell wide, rise to rows 11 and 15 from a hall in rows 8 and 9 that's 5 cells wide.
// A shaft in rows 6 and 7 joins that to a tunnel in row 5. The clifftop above is at row 28.
pub fn carve_twin_shafts(tab: BrowserTab) {
  tab.type("Coast", "Bare cliff")
  tab.click("Small brush")
  stroke(tab, [(9, 5), (22, 5), (22, 8), (20, 8), (24, 8), (24, 15), (24, 9), (20, 9), (20, 11)])
  tab.click("Vent")
  stroke(tab, [(20, 11), (20, 33), (24, 33), (24, 15)])
}

// What the chart's heading says of the tide.
pub fn tide_now(tab: BrowserTab) -> Text { tab.texts(css("#tide-now")).join(", ") }
