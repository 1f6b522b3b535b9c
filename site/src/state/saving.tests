// What becomes of a change when another tab has saved first, or the browser has no room.
import json
import test_tabs { BrowserTab, css, role }
import ../driver { open_map, saved, trips }
import ../map/plane { point }
import ../rules/link { Link }
import ../rules/sample { sample }
import ../rules/town { Spot, Town }

with test_tabs

// Changes the saved town as another tab would while this one is frozen, and so hears nothing.
fn change_unheard(tab: BrowserTab) -> Town {
  var town = saved(tab)
  town.add_place("Mill", :tower, Spot { x: 0, y: 0 })
  town.remove_link(0)
  tab.store(:local, "town", json.encode(town), is_heard: false)
  town
}

test "a tab that slept through another's change doesn't save over it" {
  tab = open_map(town: sample)
  _ = change_unheard(tab)
  tab.click("Find the best pair")
  expect saved(tab).places.last()?.name == "Mill" and trips(tab).has("Mill no way there")
}

type Change = add | edit_link | remove_link | move | draw | undo | redo | start_over

// Gets ready to make a change, lets something happen in between, and then makes it.
fn make(tab: BrowserTab, change: Change, meanwhile: fn()) {
  at = driver.show_sketch(tab)
  match change {
    :add => {
      tab.click(role(:tab, "Places"))
      tab.click("Add a place")
      tab.type("Name", "Pond")
      meanwhile()
      tab.click("Save")
    }
    :edit_link | :remove_link => {
      driver.click_at(tab, driver.tag_between(at[2], at[5]))
      tab.type("Minutes", "99")
      meanwhile()
      tab.click(if change == :edit_link { "Save" } else { "Remove" })
    }
    :move | :draw => {
      if change == :draw { tab.click("Draw") }
      driver.drag(tab, at[3], at[3] + point(0.0, 60.0))
      meanwhile()
      tab.pointer_up()
    }
    :undo | :redo => {
      tab.click("Find the best pair")
      if change == :redo { tab.click("Undo") }
      meanwhile()
      tab.click(if change == :undo { "Undo" } else { "Redo" })
    }
    :start_over => {
      meanwhile()
      tab.click("Map your own")
    }
  }
}

test "no kind of change saves over work that this tab hasn't seen, and the tab catches up" {
  set_time_limit(2m)
  tab = open_map(town: sample, has_motion: false)
  var theirs = Town()
  make(tab, each(Change.all), () => theirs = change_unheard(tab))
  expect saved(tab) == theirs
  expect tab.has_text(css(".toast"), "another tab") and tab.count(css("dialog")) == 0
  expect tab.is_disabled("Undo") and tab.is_disabled("Redo")

  tab.click(role(:tab, "Links"))
  tab.click("Home – Market")
  driver.save_link(tab, "Bus", "4")
  theirs.change_link(1, Link(0, 3, :bus, 4))
  expect saved(tab) == theirs
}

test "changes that the browser had no room for aren't taken for another tab's, or lost" {
  tab = open_map(town: sample, has_motion: false)
  tab.set_storage_full(true)
  driver.add_place(tab, point(480.0, 470.0), "Pool")
  driver.add_place(tab, point(480.0, 270.0), "Pond")
  tab.set_storage_full(false)
  tab.click("Find the best pair")
  expect saved(tab).places[12..].map(place => place.name) == ["Pool", "Pond"]
}
