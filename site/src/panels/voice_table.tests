import test_tabs { becomes_true, css, wait }
import ../page_helpers {
  address_in, becalm, carve_twin_shafts, open_page, share, stroke, table_column,
}

with test_tabs

test "the table, the labels and the chart agree with sums done by hand as a pocket splits" {
  set_time_limit(120s)
  tab = open_page()
  carve_twin_shafts(tab)
  expect table_column(tab, "Awake from") == ["3.0 m to 6.0 m", "3.0 m to 8.0 m"]
  expect tab.texts(css(".tally")).join("") == "000000111122111100000000"

  // 13 cells are 6.5 m³. 3000 / √(6.5 × 18) is 277 Hz, and 3000 / √(6.5 × 14) is 314 Hz.
  becalm(tab, 450)
  expect table_column(tab, "Now") == ["Waiting for a wave", "Waiting for a wave"]
  expect table_column(tab, "Note") == ["C4", "D4"]
  expect table_column(tab, "Pocket") == ["6.5 m³", "6.5 m³"]
  expect table_column(tab, "Vent") == ["8.0 m", "6.0 m"]
  expect tab.count(css(".pocket")) == 1

  // The hall is under water. 3000 / √(0.8 × 18) is 791 Hz, and 3000 / √(2.8 × 14) is 479 Hz.
  tab.type("High water", "520")
  becalm(tab, 520)
  expect table_column(tab, "Note") == ["G5", "A4"] == tab.texts(css(".bar.now"))
  expect table_column(tab, "Pocket") == ["0.8 m³", "2.8 m³"]
  expect tab.count(css(".pocket")) == 2

  // The shorter shaft has drowned, and 3000 / √(1.5 × 14) is 655 Hz.
  tab.type("High water", "650")
  becalm(tab, 650)
  expect table_column(tab, "Now") == ["Drowned", "Waiting for a wave"]
  tab.press_in(css("#plot"), "down")
  wait(200ms)
  expect table_column(tab, "Now") == ["Drowned", "Breathing"] and tab.texts(css(".note")) == ["D5"]

  // It settles at 1.7 m³ and 615 Hz, and the minor scale has no D.
  tab.type("Tuning", "Dusk (minor pentatonic)")
  wait(300ms)
  expect tab.texts(css(".note")) == ["C5"] and table_column(tab, "Note") == ["–", "C5"]
  expect table_column(tab, "As the water rises")[0] == "G3 B♭3 C4 G5 E♭6"
}

const first_note_link =
  "/#fair.600-600-120.0-60_0-37.4o60r8o56r10o54r11o53r11o53r26o38r27o37r27o37r11o13r3o37r11"
    + "o13r3o37r11o13r3o37r11o13r3o37r12o12r3o37r12o12r3o37r12o12r3o37r12o12r3o37r12o12r3o37r12"
    + "o12r3o37r12o12r3o37r13o12r1o38r13o12r1v38r13o12r1v38r13o12r1v38r13o12r1v38r14o11r1v38r14"
    + "o11r1v38r15o10r1v38r17o8r1v38r28o33r40o15r396o"

// README.md gives this as its example.
test "a tunnel, a chamber and a vent make a first note, which their link has too" {
  set_time_limit(120s)
  tab = open_page()
  tab.type("Coast", "Bare cliff")
  stroke(tab, [(8, 6), (25, 6), (25, 18)])
  tab.click("Vent")
  stroke(tab, [(25, 18), (25, 33)])
  expect becomes_true(6s, () => table_column(tab, "Now") == ["Hooting"])
  becalm(tab, 600)
  expect address_in(share(tab)) == first_note_link
  for each_tab in [tab, open_page(address: first_note_link, browser: "friend")] {
    expect each_tab.texts(css("tbody tr"))
      == ["1 Waiting for a wave C4 11.0 m³ 4.0 m 4.0 m to 10.0 m A3 C4 D4 E4 G4 A4 C5 G5 E6"]
  }
}

test "a cave that the sea can't get into says what it lacks, and its voice never wakes" {
  set_time_limit(120s)
  tab = open_page()
  tab.type("Coast", "Bare cliff")
  tab.click("Small brush")
  stroke(tab, [(30, 20), (33, 20)])
  expect tab.texts(css("#hint"))
    == ["A pocket of 2.0 m³. To sound, it needs a way in for the sea, and a vent to the sky."]
  tab.click("Vent")
  stroke(tab, [(30, 20), (30, 33)])
  expect tab.texts(css("tbody tr")) == ["1 Out of the sea's reach – – – Never"]
  expect tab.count(css(".rank")) == 1 and tab.count(css(".bar")) == 0
}
