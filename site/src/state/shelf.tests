import test_tabs { BrowserTab, css, role, wait }
import ../page_helpers { carving, fog_code, fog_link, menu, open_page, shared_menu }

with test_tabs

const link_a = fog_link(50)
const link_b = fog_link(90)
const link_c = fog_link(120)

fn open_links(links: [Str]) -> BrowserTab {
  tab = open_page()
  for link in links { tab.visit(link) }
  tab
}

fn remove_open_coast(tab: BrowserTab) {
  tab.click("Remove this coast")
  tab.click("Remove")
}

// The open coast's key, and the height of its first swell.
fn showing(tab: BrowserTab) -> (Text, Text) { (tab.value("Coast"), tab.value("Swell 1 height")) }

fn dig(tab: BrowserTab) {
  tab.press_in(css("#cliff"), "up")
  tab.press("space")
}

test "only a shared coast can be removed" {
  tab = open_links([link_a])
  for label in menu(tab) {
    tab.type("Coast", label)
    expect tab.is_visible("Remove this coast") == (label == "Shared with you")
  }
}

test "removing a coast asks first by name, and declining changes nothing" {
  tab = open_links([link_a, link_b, link_c])
  tab.type("Coast", "Shared with you (2)")
  tab.type("Swell 1 height", "10")
  saved = tab.stored(:local, "coasts")
  tab.click("Remove this coast")
  expect tab.has_text(role(:dialog), "Remove “Shared with you (2)”?")
  tab.press("control+z")
  if each(true, false) { tab.click("Cancel") } else { tab.press("escape") }
  expect tab.count(role(:dialog)) == 0 and tab.stored(:local, "coasts") == saved
  expect shared_menu(tab) == ["Shared with you", "Shared with you (2)", "Shared with you (3)"]
  expect showing(tab) == ("shared_2", "10") and tab.is_enabled("Undo")
  remove_open_coast(tab)
  expect shared_menu(tab) == ["Shared with you", "Shared with you (3)"]
}

test "agreeing opens Gannet Head as it was left, and the other coasts stay" {
  tab = open_page()
  tab.type("Swell 1 height", "20")
  for link in [link_a, link_b, link_c] { tab.visit(link) }
  tab.type("Coast", "Shared with you (2)")
  tab.type("Swell 1 height", "10")
  remove_open_coast(tab)
  expect tab.is_focused("Coast")
  if each(true, false) { tab.reload() }
  expect showing(tab) == ("gannet_head", "20") and tab.is_disabled("Undo")
  expect not tab.is_visible("Remove this coast")
  expect shared_menu(tab) == ["Shared with you", "Shared with you (3)"]
  for (label, height) in [("Shared with you", "50"), ("Shared with you (3)", "120")] {
    tab.type("Coast", label)
    expect tab.value("Swell 1 height") == height
  }
}

test "nothing of a removed coast is left in the browser" {
  tab = open_links([link_a])
  tab.type("Swell 1 height", "10")
  expect (tab.stored(:local, "coasts") else "").contains("fog.")
  remove_open_coast(tab)
  expect tab.stored_keys(:local).all(key => not (tab.stored(:local, key) else "").contains("fog."))
}

test "a link still opens its own coast when an earlier one has been removed" {
  tab = open_links([link_a, link_b])
  tab.type("Coast", "Shared with you")
  remove_open_coast(tab)
  tab.visit(link_b)
  expect showing(tab) == ("shared_2", "90") and shared_menu(tab) == ["Shared with you (2)"]
  tab.visit(link_c)
  expect shared_menu(tab) == ["Shared with you", "Shared with you (2)"]
}

test "a new link takes a removed coast's name, and nothing else of it" {
  tab = open_links([link_a])
  uncut = carving(tab)
  dig(tab)
  expect carving(tab) != uncut
  remove_open_coast(tab)
  tab.visit(link_c)
  expect shared_menu(tab) == ["Shared with you"] and showing(tab) == ("shared", "120")
  expect carving(tab) == uncut and tab.is_disabled("Undo")
  tab.type("Swell 1 height", "10")
  tab.click("Start this coast over")
  expect tab.value("Swell 1 height") == "120"
}

test "a link that comes during the question takes the question away" {
  tab = open_links([link_a])
  tab.click("Remove this coast")
  tab.visit(link_b)
  expect tab.count(role(:dialog)) == 0
  expect shared_menu(tab) == ["Shared with you", "Shared with you (2)"]
}

test "the button and its question fit a phone" {
  tab = open_links([link_a, link_b])
  tab.resize(360, 740)
  expect not tab.overflows_horizontally(css("html"))
  tab.click("Remove this coast")
  expect not tab.overflows_horizontally(css("dialog"))
  expect not tab.bounding_box(css("dialog h2")).overlaps(tab.bounding_box(css("dialog p")))
}

test "a removed coast goes from every tab, and stays gone" {
  set_time_limit(120s)
  first = open_links([link_a])
  (second, third) = (open_page(), open_page())
  third.type("Coast", "The Cathedral")
  second.type("Swell 1 height", "10")
  remove_open_coast(first)
  wait(100ms)
  expect showing(third) == ("cathedral", "170") and shared_menu(third) == []
  for _ in 0..2 {
    for tab in [first, second] {
      expect showing(tab) == ("gannet_head", "130") and tab.is_disabled("Undo")
      expect shared_menu(tab) == []
      tab.reload()
    }
  }
}

test "a tab that's asking about a coast stops when another tab removes it" {
  (first, second) = (open_links([link_a]), open_page())
  second.click("Remove this coast")
  remove_open_coast(first)
  wait(100ms)
  expect second.count(role(:dialog)) == 0 and showing(second) == ("gannet_head", "130")
}

// Removes "Shared with you" and opens these links, as another tab would, without this one hearing.
fn sleep_through_removal(asleep: BrowserTab, links: [Str]) {
  awake = open_page(browser: "elsewhere")
  awake.store(:local, "coasts", asleep.stored(:local, "coasts"))
  awake.reload()
  awake.type("Coast", "Shared with you")
  remove_open_coast(awake)
  for link in links { awake.visit(link) }
  asleep.store(:local, "coasts", awake.stored(:local, "coasts"), is_heard: false)
}

type Deed = carve | set_swell | undo | start_over | remove

test "a tab that missed a removal can't bring the coast back, or touch one that has its name" {
  set_time_limit(120s)
  (links, heights): (List<Str>, List<Text>) =
    each(([], []), ([link_a], ["50"]), ([link_c], ["120"]))
  tab = open_links([link_a])
  tab.type("Swell 1 height", "10")
  sleep_through_removal(tab, links)
  uncut = carving(tab)
  expect showing(tab) == ("shared", "10")
  match Deed.all[each(0..5)] {
    :carve => dig(tab)
    :set_swell => tab.type("Swell 1 height", "20")
    :undo => tab.click("Undo")
    :start_over => tab.click("Start this coast over")
    :remove => remove_open_coast(tab)
  }

  expect showing(tab) == ("gannet_head", "130") and tab.is_disabled("Start this coast over")
  tab.reload()
  expect shared_menu(tab).size == heights.size
  for height in heights {
    tab.type("Coast", "Shared with you")
    expect showing(tab) == ("shared", height) and carving(tab) == uncut
  }
}

test "a link that takes the name of a tab's removed coast opens there with no history" {
  tab = open_links([link_a])
  tab.type("Swell 1 height", "10")
  sleep_through_removal(tab, [])
  tab.visit(link_c)
  expect showing(tab) == ("shared", "120") and tab.is_disabled("Undo")
}

test "choosing a removed coast from an old menu opens Gannet Head, also after a reload" {
  tab = open_links([link_a])
  tab.type("Coast", "The Cathedral")
  sleep_through_removal(tab, [])
  tab.type("Coast", "Shared with you")
  for _ in 0..2 {
    expect showing(tab) == ("gannet_head", "130") and shared_menu(tab) == []
    tab.reload()
  }
}

test "a drag that's under way when its coast is removed doesn't go on in Gannet Head" {
  set_time_limit(120s)

  // On the cliff, the drag is in rock that Gannet Head has left whole.
  (target, x, y) = each(
    (css("#cliff"), 500.0, 345.0),
    ("Swell 1 height", 70.0, 8.0),
    ("Low water", 8.0, 8.0),
    ("Tide period", 70.0, 8.0),
  )

  (first, second) = (open_links([link_a]), open_page())
  second.resize(1280, 1400)
  second.point_at(target, x, y)
  second.pointer_down()
  second.point_at(target, x + 20.0, y)
  expect carving(second) != carving(first)
    or second.texts(css(".reading")) != first.texts(css(".reading"))
  remove_open_coast(first)
  wait(100ms)
  second.point_at(target, x + 50.0, y)
  second.pointer_up()
  wait(100ms)
  for tab in [first, second] {
    expect showing(tab) == ("gannet_head", "130") and tab.is_disabled("Start this coast over")
    expect shared_menu(tab) == []
  }

  expect carving(second) == carving(first)
}

test "coasts that earlier versions saved can be removed, and the rest start over as they did" {
  tab = open_page()
  (a, b, c) = (fog_code(50), fog_code(90), fog_code(120))
  saved = """
    \{"codes": \{"shared": "{a}", "shared_2": "{b}"}, "originals": \{"shared_2": "{c}"},
      "last_open": "shared"}
    """
  tab.store(:local, "coasts", saved)
  tab.reload()
  remove_open_coast(tab)
  expect shared_menu(tab) == ["Shared with you (2)"]
  tab.type("Coast", "Shared with you (2)")
  expect showing(tab) == ("shared_2", "90")
  tab.click("Start this coast over")
  expect showing(tab) == ("shared_2", "120")
}
