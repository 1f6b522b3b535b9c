// What becomes of a change when another tab has saved first, or the browser has no room, and of a
// save that can't be read.
import json
import test_tabs { BrowserTab, css, role }
import ../map/plane { point }
import ../rules/link { Link }
import ../rules/sample { sample }
import ../rules/town { Spot, Town }
import ../testing/driver { add_listed_place, open_map, saved, trips }
import ../testing/landmarks { east, home, market, west }

with test_tabs

// Changes the saved town as another tab would while this one is frozen, and so hears nothing.
fn change_unheard(tab: BrowserTab) -> Town {
  var town = saved(tab)
  town.add_place("Mill", :tower, Spot { x: 0, y: 0 })
  town.remove_link(0)
  tab.store(:local, "town", json.encode(town), is_heard: false)
  town
}

test "a tab that slept through another's change doesn't save over it" {
  tab = open_map(town: sample)
  _ = change_unheard(tab)
  tab.click("Find the best pair")
  expect saved(tab).places.last()?.name == "Mill" and trips(tab).has("Mill no way there")
}

type Change = add | enter_again | edit_link | remove_link | move | draw | undo | redo | start_over

// Gets ready to make a change, lets something happen in between, and then makes it.
fn make(tab: BrowserTab, change: Change, meanwhile: fn()) {
  at = driver.show_sketch(tab)
  match change {
    :add => {
      tab.click(role(:tab, "Places"))
      tab.click("Add a place")
      tab.type("Name", "Pond")
      meanwhile()
      tab.click("Save")
    }
    :enter_again => {
      driver.start_link(tab, "Home", "Corner Café")
      meanwhile()
      driver.save_link(tab, "Walk", "6")
    }
    :edit_link | :remove_link => {
      driver.click_at(tab, driver.tag_between(at[west], at[east]))
      tab.type("Minutes", "99")
      meanwhile()
      tab.click(if change == :edit_link { "Save" } else { "Remove" })
    }
    :move | :draw => {
      if change == :draw { tab.click("Draw") }
      driver.drag(tab, at[market], at[market] + point(0.0, 60.0))
      meanwhile()
      tab.pointer_up()
    }
    :undo | :redo => {
      tab.click("Find the best pair")
      if change == :redo { tab.click("Undo") }
      meanwhile()
      tab.click(if change == :undo { "Undo" } else { "Redo" })
    }
    :start_over => {
      meanwhile()
      tab.click("Map your own")
    }
  }
}

test "no kind of change saves over work that this tab hasn't seen, and the tab catches up" {
  set_time_limit(2m)
  tab = open_map(town: sample, has_motion: false)
  var theirs = Town()
  make(tab, each(Change.all), () => theirs = change_unheard(tab))
  expect saved(tab) == theirs
  expect tab.has_text(css(".toast"), "another tab") and tab.count(css("dialog")) == 0
  expect tab.count(css(".toast")) == 1 and tab.is_disabled("Undo") and tab.is_disabled("Redo")

  tab.click(role(:tab, "Links"))
  tab.click("Home – Market")
  driver.save_link(tab, "Bus", "4")
  theirs.change_link(1, Link(home, market, :bus, 4))
  expect saved(tab) == theirs
}

test "changes that the browser had no room for aren't taken for another tab's, or lost" {
  tab = open_map(town: sample, has_motion: false)
  tab.set_storage_full(true)
  driver.add_place(tab, point(480.0, 470.0), "Pool")
  driver.add_place(tab, point(480.0, 270.0), "Pond")
  tab.set_storage_full(false)
  tab.click("Find the best pair")
  expect saved(tab).places[12..].map(place => place.name) == ["Pool", "Pond"]
}

// Picks each of the menu's items for an unreadable save, and returns the files that they gave.
fn files_in_menu(tab: BrowserTab) -> List<List<u8>> {
  earlier = tab.downloads().size
  tab.click("More")
  items = tab.texts(role(:menuitem))
  expect items.has("Save to a file")
  tab.press("escape")
  for item in items.filter(it => it.contains("unreadable")) {
    tab.click("More")
    tab.click(role(:menuitem, item))
    driver.settle()
  }

  tab.downloads()[earlier..].map(file => file.body)
}

test "an unreadable save is offered as a file by its message, and later by the menu" {
  cut_short = `{"places":[`
  tab = open_map(saved_text: cut_short, has_motion: false)
  expect trips(tab).has("Office 38 min") and tab.has_text(css(".toast"), "couldn't be read")
  tab.click(css(".toast button", text: "Save it to a file"))
  expect tab.downloads().map(file => file.text()) == [cut_short]
  add_listed_place(tab, "Pond")
  tab.reload()
  expect saved(tab).places.size == 13 and tab.count(css(".toast")) == 0
  expect files_in_menu(tab) == [cut_short.bytes]
}

test "a browser that never had an unreadable save isn't offered one" {
  tab = open_map(has_motion: false)
  expect files_in_menu(tab) == []
  add_listed_place(tab, "Pond")
  tab.reload()
  expect files_in_menu(tab) == []
}

// Texts that a careless copy would change.
const awkward = [
  "",
  " \n",
  "\u{feff}\{\"places\":\r\n[\t",
  "Caf\u{e9} e\u{301} \u{1f462} \u{0} %20 \\n",
]

test "any unreadable save comes back exactly, for as long as the browser keeps it" {
  set_time_limit(2m)
  text = each(awkward)
  tab = open_map(saved_text: text, has_motion: false)
  expect files_in_menu(tab) == [text.bytes]
  add_listed_place(tab, "Pond")
  tab.click("Undo")
  expect files_in_menu(tab) == [text.bytes]
  tab.click(css(".toast button", text: "Save it to a file"))
  expect tab.downloads().last()?.body == text.bytes
  for key in tab.stored_keys(:local) { tab.store(:local, key, none) }
  expect files_in_menu(tab) == []
}

type Arrival = at_load | from_another_tab | while_asleep | while_full

test "every unreadable save stays on offer, however it came and however many follow it" {
  set_time_limit(3m)
  (tab, arrival) = (open_map(has_motion: false), each(Arrival.all))
  var texts = List<Text>()
  for text in ["first", "second", "third"] {
    texts.push(text)
    tab.store(:local, "town", text, is_heard: arrival != :while_asleep)
    if arrival == :at_load { tab.reload() }
    tab.set_storage_full(arrival == :while_full)
    add_listed_place(tab, "Pond")
    expect files_in_menu(tab) == texts.map(it => it.into_bytes())
    tab.set_storage_full(false)
    add_listed_place(tab, "Pond")
    expect saved(tab).places.last()?.name == "Pond"
    expect files_in_menu(tab) == texts.map(it => it.into_bytes())
  }
}
