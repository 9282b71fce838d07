import test_tabs { css, wait }
import ../page_helpers { fog_link, menu, open_page, reading, share }

with test_tabs

test "each coast keeps its own changes, through a switch and a reload" {
  tab = open_page()
  tab.type("Swell 1 height", "10")
  tab.type("Coast", "The Cathedral")
  expect tab.value("Swell 1 height") == "170" and tab.is_disabled("Undo")
  tab.type("Tuning", "Wild (every semitone)")
  tab.reload()
  expect tab.value("Swell 1 height") == "170" and tab.value("Tuning") == "wild"
  tab.type("Coast", "Gannet Head")
  expect tab.value("Swell 1 height") == "10"
}

test "Three Sisters follows The Cathedral, and has a card for each letter" {
  tab = open_page()
  expect menu(tab)[2..] == ["The Cathedral", "Three Sisters", "Bare cliff"]
  tab.type("Coast", "Three Sisters")
  expect tab.texts(css(".sluice h2")) == ["Sluice A", "Sluice B", "Sluice C"]
  expect tab.texts(css(".sluice p")) == ["Voice 1", "Voice 2", "Voice 3"]
}

test "starting over can be undone" {
  tab = open_page()
  expect tab.is_disabled("Start this coast over")
  tab.type("Swell 1 height", "10")
  tab.click("Start this coast over")
  expect tab.value("Swell 1 height") == "130"
  tab.click("Undo")
  tab.reload()
  expect tab.value("Swell 1 height") == "10"
}

test "two tabs share a coast, and neither undoes the other's work" {
  (first, second) = (open_page(), open_page())
  first.type("Swell 1 height", "10")
  second.type("Swell 2 height", "20")
  wait(100ms)
  for tab in [first, second] {
    expect tab.value("Swell 1 height") == "10" and tab.value("Swell 2 height") == "20"
  }

  expect first.is_disabled("Undo")
}

test "the page works when its storage is damaged or full" {
  tab = open_page()
  tab.store(:local, "coasts", `{"codes": {"gannet_head": "fair.1"}, "last_open": "moon"}`)
  tab.reload()
  expect tab.value("Swell 1 height") == "130"
  tab.set_storage_full(true)
  tab.type("Swell 1 height", "10")
  wait(1s)
  expect tab.value("Swell 1 height") == "10"
}

const one_voice = fog_link(50, cliff: "267r2v2o2033r")

test "starting a shared coast over goes back to the coast in its link" {
  tab = open_page(address: one_voice)
  tab.type("Swell 1 height", "10")
  tab.click("Start this coast over")
  expect tab.value("Swell 1 height") == "50" and tab.count(css(".rank")) == 1
}

test "every coast starts over as it first was, even after a reload" {
  set_time_limit(120s)
  tab = open_page(address: one_voice)
  tab.visit("/#dusk.200-400-60.90-30_20-50_10-20.267r1v3o2033r")
  for label in menu(tab) {
    tab.type("Coast", label)
    at_first = share(tab)
    expect tab.is_disabled("Start this coast over")
    tab.type("Tuning", "Wild (every semitone)")
    tab.press_in(css("#cliff"), "up")
    tab.press("space")
    tab.reload()
    tab.click("Start this coast over")
    expect share(tab) == at_first
  }
}

test "Undo keeps the last 200 steps, and each arrow key on a slider is one" {
  set_time_limit(240s)
  tab = open_page()
  tab.set_frame_rate(1)
  tab.type("Tuning", "Dusk (minor pentatonic)")
  for key in ["right", "left", "right", "left"] {
    for _ in 0..50 { tab.press_in("Swell 1 period", key) }
  }

  for _ in 0..200 { tab.click("Undo") }
  expect tab.is_disabled("Undo")
  expect reading(tab, "Swell 1 period") == "7.0 s" and tab.value("Tuning") == "dusk"
}
