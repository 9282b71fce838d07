import test_tabs { wait }
import ../coasts/presets { Preset }
import ../gestures { carving, open_page, stroke }

with test_tabs

test "a link brings a friend the coast, and leaves their own alone" {
  tab = open_page()
  stroke(tab, [(41, 24), (43, 24)])
  tab.click("Share")
  expect tab.is_visible("Copied a link to this coast.")
  link = tab.copied() else ""

  friend = open_page(browser: "friend")
  friend.type("Swell 1 height", "10")
  friend.visit("/#{link.cut('#').1 else ""}")
  expect carving(friend) == carving(tab) and friend.value("Swell 1 height") == "130"
  friend.type("Coast", "Gannet Head")
  expect carving(friend) != carving(tab) and friend.value("Swell 1 height") == "10"
}

test "a reload keeps the changes to a coast that came by a link" {
  tab = open_page(address: "/#fog.300-850-120.50-70_70-43.2304r")
  expect tab.value("Swell 1 height") == "50" and tab.value("Coast") == "shared"
  tab.type("Swell 1 height", "10")
  tab.reload()
  expect tab.value("Swell 1 height") == "10"
}

test "a broken link says so, and changes nothing" {
  tab = open_page(address: "/#fog.300-850-120.50-70_70-43.23")
  expect tab.is_visible("That link doesn't hold a whole coast. It may have been cut short.")
  expect tab.value("Swell 1 height") == "130"
}

test "a link to an untouched bare cliff still shows as the shared coast" {
  tab = open_page(address: "/#{Preset.bare.coast().code()}")
  expect tab.value("Coast") == "shared"
}

test "Undo brings back the coast that a second link replaced" {
  tab = open_page(address: "/#fog.300-850-120.50-70_70-43.2304r")
  tab.visit("/#fog.300-850-120.90-70_70-43.2304r")
  expect tab.value("Swell 1 height") == "90"
  tab.click("Undo")
  expect tab.value("Swell 1 height") == "50"
}

test "opening a link again in a new tab leaves the changes that were made to its coast" {
  link = "/#fog.300-850-120.50-70_70-43.2304r"
  tab = open_page(address: link)
  tab.type("Swell 1 height", "10")
  open_page(address: link).close()
  wait(100ms)
  expect tab.value("Swell 1 height") == "10"
}
