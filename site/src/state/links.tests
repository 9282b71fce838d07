import random
import test_tabs { css, wait }
import ../coasts/presets { Preset }
import ../page_helpers {
  address_in, carving, fog_code, fog_link, menu, open_page, share, shared_menu, stroke,
}
import ../rules/sketches { twins_code }

with test_tabs

test "a link brings a friend the coast, and leaves their own alone" {
  tab = open_page()
  stroke(tab, [(41, 24), (43, 24)])
  link = share(tab)
  expect tab.is_visible("Copied a link to this coast.")

  friend = open_page(browser: "friend")
  friend.type("Swell 1 height", "10")
  friend.visit(address_in(link))
  expect carving(friend) == carving(tab) and friend.value("Swell 1 height") == "130"
  friend.type("Coast", "Gannet Head")
  expect carving(friend) != carving(tab) and friend.value("Swell 1 height") == "10"
}

test "a reload keeps the changes to a coast that came by a link" {
  tab = open_page(address: fog_link(50))
  expect tab.value("Swell 1 height") == "50" and tab.value("Coast") == "shared"
  tab.type("Swell 1 height", "10")
  tab.reload()
  expect tab.value("Swell 1 height") == "10"
}

test "a broken link says so, and changes nothing" {
  tab = open_page(address: fog_link(50, cliff: "23"))
  expect tab.is_visible("That link doesn't hold a whole coast. It may have been cut short.")
  expect tab.value("Swell 1 height") == "130"
}

test "a link to an untouched bare cliff still shows as the shared coast" {
  tab = open_page(address: "/#{Preset.bare.coast().code()}")
  expect tab.value("Coast") == "shared"
}

test "a second link gets a place of its own, but the same one twice doesn't" {
  tab = open_page(address: fog_link(50))
  for _ in 0..2 { tab.visit(fog_link(90)) }
  expect tab.value("Swell 1 height") == "90" and tab.is_disabled("Undo")
  expect shared_menu(tab) == ["Shared with you", "Shared with you (2)"]
  tab.type("Coast", "Shared with you")
  expect tab.value("Swell 1 height") == "50"
}

test "a link to the coast that's open keeps its history and its original" {
  tab = open_page(address: fog_link(50))
  tab.type("Swell 1 height", "90")
  tab.visit(fog_link(90))
  tab.click(each("Undo", "Start this coast over"))
  expect tab.value("Swell 1 height") == "50"
}

test "links still open when the storage is full" {
  tab = open_page()
  tab.set_storage_full(true)
  for height in [50, 90] { tab.visit(fog_link(height)) }
  expect tab.value("Swell 1 height") == "90"
  tab.type("Coast", "Shared with you")
  expect tab.value("Swell 1 height") == "50"
}

test "a shared coast that an earlier version saved still opens" {
  tab = open_page()
  saved = `{"codes": {"shared": "CODE"}, "last_open": "shared"}`.replace("CODE", fog_code(50))
  tab.store(:local, "coasts", saved)
  tab.reload()
  expect tab.value("Coast") == "shared" and tab.value("Swell 1 height") == "50"
}

test "a link that was opened before there were sluices finds its coast, and adds nothing" {
  tab = open_page()
  kept = `{"shared": "CODE"}`.replace("CODE", twins_code)
  tab.store(:local, "coasts", `{"codes": KEPT, "originals": KEPT}`.replace("KEPT", kept))
  tab.reload()
  before = menu(tab)
  tab.visit("/#{twins_code}")
  expect tab.value("Coast") == "shared" and menu(tab) == before and tab.count(css(".rank")) == 2
  expect tab.count(css(".gate")) == 0 and tab.count(css(".sluice")) == 0
  expect tab.is_disabled("Start this coast over")
}

test "opening a link again in a new tab leaves the changes that were made to its coast" {
  link = fog_link(50)
  tab = open_page(address: link)
  tab.type("Swell 1 height", "10")
  open_page(address: link).close()
  wait(100ms)
  expect tab.value("Swell 1 height") == "10"
}

type Visit = follow_link | follow_link_in_new_tab | change | choose | reload

// Each change gives the first swell a period that no other coast has, by which it can be found.
test "whatever links are opened, every changed coast is still on the menu" {
  set_time_limit(120s)
  var generator = random.new(each(0..6))
  visits = List.filled_by(14, _ => Visit.all[generator.below(Visit.all.size)])
  var tab = open_page(), made = List<Text>()
  for i, visit in [Visit.follow_link, :change] + visits {
    match visit {
      :follow_link | :follow_link_in_new_tab => {
        if visit == :follow_link_in_new_tab {
          tab.close()
          tab = open_page()
        }

        height = 10 * generator.below(2)
        tab.visit(fog_link(height, period: 20))
        expect tab.value("Swell 1 height") == "{height}" and tab.value("Swell 1 period") == "20"
      }
      :change => {
        made.retain(period => period != tab.value("Swell 1 period"))
        tab.type("Swell 1 period", "{100 + i}")
        made.push("{100 + i}")
      }
      :choose => tab.type("Coast", menu(tab)[generator.below(menu(tab).size)])
      :reload => tab.reload()
    }
  }

  var found = List<Text>()
  for label in menu(tab) {
    tab.type("Coast", label)
    found.push(tab.value("Swell 1 period"))
  }

  expect made.all(period => found.has(period))
}
