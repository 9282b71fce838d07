import test_tabs { BrowserTab, css, wait }
import ../page_helpers { address_in, becalm, carving, open_page, share, stroke, table_column }

with test_tabs

fn flip(tab: BrowserTab) { tab.click("Small speaker") }
fn shows_on(tab: BrowserTab) -> Bool { tab.is_checked("Small speaker") }
fn notes(tab: BrowserTab) -> List<Text> { table_column(tab, "Note") }

fn open_calm(coast: Str, centimeters: Int) -> BrowserTab {
  tab = open_page()
  tab.type("Coast", coast)
  becalm(tab, centimeters)
  tab
}

test "Gannet Head's voices go up an octave and back, with the same pockets, in silence" {
  tab = open_calm("Gannet Head", 320)
  for expected in ["E2 A2 G2", "E3 A3 G3", "E2 A2 G2"] {
    expect notes(tab)[2..].join(" ") == expected
    expect table_column(tab, "Pocket")[2..] == ["57.0 m³", "57.0 m³", "81.1 m³"]
    expect table_column(tab, "Now")[2..].all(state => state == "Waiting for a wave")
    expect tab.count(css(".sounding")) == 0
    flip(tab)
  }
}

test "the labels and the lit bars give the notes as they're played, for hoots and for breaths" {
  set_time_limit(120s)
  tab = open_calm("Gannet Head", 320)
  flip(tab)
  tab.click("Listen")
  tab.type("Swell 1 period", "80")
  tab.type("Swell 1 height", "20")
  var manners = Set<Text>()
  for _ in 0..16 {
    wait(500ms)
    expect tab.texts(css(".note")) == ["E3", "A3", "G3"] == tab.texts(css(".bar.now"))
    for i, state in table_column(tab, "Now")[2..] { manners.add("{i + 3} {state}") }
  }

  expect manners.keys().sorted().join(", ")
    == "3 Breathing, 3 Hooting, 4 Breathing, 4 Hooting, 5 Breathing, 5 Hooting"
}

test "an octave up, the notes are still in the tuning" {
  tab = open_calm("Gannet Head", 320)
  tab.type("Tuning", "Dusk (minor pentatonic)")
  expect notes(tab)[2..] == ["F2", "G2", "G2"]
  flip(tab)
  expect notes(tab)[2..] == ["F3", "G3", "G3"]
}

test "the lowest note of all goes up an octave, from C2 to C3" {
  tab = open_calm("The Cathedral", 320)
  for note in ["C2", "C3"] {
    expect notes(tab) == [note; 5] and table_column(tab, "Pocket") == ["211.2 m³"; 5]
    flip(tab)
  }
}

test "voices in bays go up an octave, and their letters stay at the heads of their columns" {
  set_time_limit(120s)
  tab = open_calm("Three Sisters", 170)
  for expected in ["A2 A2 G2", "A3 A3 G3"] {
    expect notes(tab).join(" ") == expected == tab.texts(css(".bar.now")).join(" ")
    expect tab.texts(css(".rank b .letter")) == ["A", "B", "C"]
    flip(tab)
  }
}

test "Three Sisters keeps its chord and its tunes, an octave up" {
  set_time_limit(120s)
  tab = open_calm("Three Sisters", 600)
  expect notes(tab) == ["G3", "E3", "E3"] == tab.texts(css(".bar.now"))
  flip(tab)
  expect notes(tab) == ["G4", "E4", "E4"] == tab.texts(css(".bar.now"))
  expect table_column(tab, "As the water rises")[0] == "A3 C4 D4 E4 G4 A4 C5 D5 E5 G5 C6 C7"
  tab.type("Tuning", "Wild (every semitone)")
  expect notes(tab) == ["A♭4", "G♭4", "E4"] == tab.texts(css(".bar.now"))
  flip(tab)
  expect notes(tab) == ["A♭3", "G♭3", "E3"] == tab.texts(css(".bar.now"))
}

test "the highest note of all goes up an octave, from E6 to E7" {
  tab = open_calm("Gannet Head", 740)
  flip(tab)
  expect notes(tab)[1..] == ["A4", "E7", "A4", "D4"]
}

test "each note of a filling chamber goes up an octave, and its voice wakes at the same heights" {
  tab = open_page()
  tab.type("Coast", "Three Sisters")
  heights = table_column(tab, "Awake from")
  expect table_column(tab, "As the water rises")[2] == "G2 A2 C3 D3 E3 G3 A3 C4 D4 E4 G4 D5 C6"
  flip(tab)
  expect table_column(tab, "As the water rises")[2] == "G3 A3 C4 D4 E4 G4 A4 C5 D5 E5 G5 D6 C7"
  expect tab.texts(css(".rank:last-child .bar")).join(" ")
    == table_column(tab, "As the water rises")[2]
  expect table_column(tab, "Awake from") == heights
}

test "the switch belongs to the browser, and is no part of a coast or a link" {
  set_time_limit(120s)
  tab = open_page()
  (first_link, uncarved, saved) = (share(tab), carving(tab), tab.stored(:local, "coasts"))
  expect not shows_on(tab)
  flip(tab)
  expect shows_on(tab) and tab.is_disabled("Undo") and tab.is_disabled("Start this coast over")
  expect share(tab) == first_link and tab.stored(:local, "coasts") == saved

  for way_back in ["Undo", "Start this coast over"] {
    stroke(tab, [(41, 24), (43, 24)])
    expect carving(tab) != uncarved
    tab.click(way_back)
    expect carving(tab) == uncarved and shows_on(tab)
  }

  tab.type("Coast", "The Cathedral")
  tab.reload()
  becalm(tab, 320)
  expect shows_on(tab) and notes(tab) == ["C3"; 5]

  friend = open_page(address: address_in(first_link), browser: "friend")
  expect friend.value("Coast") == "shared" and not shows_on(friend)
}

test "two tabs share the switch, and it leaves the other's history alone" {
  (first, second) = (open_calm("The Cathedral", 320), open_page())
  flip(second)
  wait(100ms)
  expect shows_on(first) and notes(first) == ["C3"; 5] and not first.is_disabled("Undo")
  flip(first)
  wait(100ms)
  expect not shows_on(second)
}

test "the switch works from the keyboard, even when the storage is full" {
  tab = open_calm("The Cathedral", 320)
  tab.set_storage_full(each(false, true))
  tab.press_in("Listen", "tab")
  expect tab.is_focused("Small speaker")
  tab.press("space")
  expect shows_on(tab) and notes(tab) == ["C3"; 5]

  // The page's own keys still work while it has the focus.
  tab.press("v")
  expect tab.attribute("Vent", "aria-pressed") == "true"
}
