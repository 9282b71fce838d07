// Takes swells away in one browser, and compares its water with that of one where they stay.
import test_tabs { BrowserTab, css, wait }
import ./page_helpers { becalm, open_page }

with test_tabs

// The line of the sea, with the swells that are on their way, and then that of each letter's bays.
fn waters(tab: BrowserTab) -> List<Text> {
  ["g:not([data-letter])", `[data-letter="A"]`, `[data-letter="B"]`, `[data-letter="C"]`]
    .map(water => css("{water} > .surface"))
    .filter(line => tab.count(line) == 1)
    .map(line => tab.attribute(line, "d") else "")
}

fn expect_same_water(tab: BrowserTab, untouched: BrowserTab, tenths: Int) {
  for _ in 0..tenths {
    expect waters(tab) == waters(untouched)
    wait(100ms)
  }
}

test "removing a flat swell, and undoing and redoing that, leave Gannet Head's sea as it was" {
  set_time_limit(120s)
  (tab, untouched) = (open_page(), open_page(browser: "other"))
  for each_tab in [tab, untouched] { becalm(each_tab, 600) }
  for each_tab in [tab, untouched] {
    each_tab.type("Swell 2 height", "200")
    each_tab.type("Swell 2 period", "160")
  }

  wait(1s)
  at_first = waters(tab)
  for step in ["Remove swell 1", "Undo", "Redo"] {
    tab.click(step)
    expect_same_water(tab, untouched, 13)
  }

  expect waters(tab) != at_first and tab.value("Swell 1 period") == "160"
}

test "removing a flat swell leaves Three Sisters' sea and bays as they were" {
  set_time_limit(120s)
  (tab, untouched) = (open_page(), open_page(browser: "other"))
  for each_tab in [tab, untouched] {
    each_tab.type("Coast", "Three Sisters")
    each_tab.type("Swell 1 height", "0")
  }

  wait(1300ms)
  tab.click("Remove swell 1")
  expect waters(tab).size == 4
  expect_same_water(tab, untouched, 20)
}

test "removing any swell does just what flattening it does, even if the others look the same" {
  set_time_limit(120s)
  removed = each(1, 2, 3)
  (tab, flattened) = (open_page(), open_page(browser: "other"))
  for swell in 1..=3 {
    wait(500ms)
    for each_tab in [tab, flattened] {
      each_tab.type("Swell {swell} height", "60")
      each_tab.type("Swell {swell} period", "80")
    }
  }

  tab.click("Remove swell {removed}")
  flattened.type("Swell {removed} height", "0")
  expect_same_water(tab, flattened, 5)
}

test "however a flat swell comes and goes, the water goes on as it was in every tab" {
  set_time_limit(240s)
  flat = each(1, 2, 3)
  (tab, second, untouched) = (open_page(), open_page(), open_page(browser: "other"))
  for each_tab in [tab, second, untouched] { each_tab.type("Coast", "Three Sisters") }
  for each_tab in [tab, untouched] { each_tab.type("Swell {flat} height", "0") }
  wait(1s)
  remove = "Remove swell {flat}"
  for step in [
    remove,
    "Undo",
    "Redo",
    "add",
    "Remove swell 3",
    "Undo",
    "Remove swell 3",
    "retune",
  ] {
    match step {
      "add" => {
        tab.click("Add a third swell")
        tab.type("Swell 3 height", "0")
      }
      "retune" => second.type("Tuning", "Fog (hirajoshi)")
      else => tab.click(step)
    }

    wait(200ms)
    expect waters(tab) == waters(untouched) and waters(second) == waters(untouched)
  }
}
