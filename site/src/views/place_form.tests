import test_tabs { css, role }
import ../map/island
import ../map/plane { point }
import ../rules/link { Minutes, PlaceId }
import ../rules/sample { sample }
import ../testing/driver { add_place, click_at, has_badge, markers, open_map, settle, trips }
import ../testing/landmarks { cafe, clock, harbor, hermit, home, office }
import ../testing/towns { coast, number_7, sample_with }

with test_tabs

const meadow = point(480.0, 470.0)

test "a new place appears where it was put, with no time, and is still there after a reload" {
  tab = open_map()
  add_place(tab, meadow, "  Pool ")
  settle()
  expect has_badge(tab, meadow)
  tab.reload()
  expect trips(tab).last() == "Pool no way there"
}

test "a place needs a name, and a form that's abandoned leaves nothing behind" {
  tab = open_map()
  add_place(tab, meadow, "  ")
  expect tab.texts(css("dialog [role=alert]")) == ["Give it a name of 1 to 28 letters."]
  tab.type("Name", "Half typ")
  tab.press("escape")
  expect trips(tab).size == 11 and tab.is_disabled("Undo")
  click_at(tab, meadow)
  expect tab.value("Name") == ""
}

test "a place can be renamed or removed, and Undo brings it back with its links" {
  tab = open_map()
  marker = markers(tab, :sketch)[cafe]
  tab.click("Place")
  settle()
  click_at(tab, marker)
  tab.type("Name", "Tea Room")
  tab.click("Save")
  expect trips(tab)[0] == "Tea Room 8 min"
  click_at(tab, marker)
  tab.click("Remove")
  expect trips(tab)[..3] == ["Market 11 min", "Clock Tower 20 min", "West Station 23 min"]
  tab.click("Undo")
  expect trips(tab)[..3] == ["Tea Room 8 min", "Market 11 min", "West Station 15 min"]
  tab.click("Redo")
  expect trips(tab).size == 10 and tab.is_disabled("Redo")
}

test "the rings move to another place when theirs is taken away" {
  tab = open_map()
  add_place(tab, meadow, "Pool")
  tab.type("Starting from", "Pool")
  tab.click("Undo")
  settle()
  expect has_badge(tab, markers(tab, :rings(home))[home], fill: "#b5382c")
  add_place(tab, meadow, "Pond")
  expect trips(tab)[0] == "Corner Café 8 min"
}

test "another tab's change closes a form that may be out of date, and can't be undone here" {
  tab = open_map()
  add_place(tab, meadow, "Pool")
  click_at(tab, meadow)
  expect tab.count(role(:dialog)) == 1
  tab.store(:local, "town", `{"places":[],"links":[],"strokes":[]}`)
  settle()
  expect tab.count(role(:dialog)) == 0 and tab.is_disabled("Undo") and trips(tab) == []
}

test "the map can still be changed when the browser has no room to save it" {
  tab = open_map()
  tab.set_storage_full(true)
  add_place(tab, meadow, "Pool")
  expect trips(tab).last() == "Pool no way there"
}

test "a place keeps the symbol that was chosen for it" {
  tab = open_map()
  tab.click("Place")
  settle()
  for (label, symbol) in [("Tower", Symbol.tower), ("Shop", :shop), ("Bus stop", :bus_stop)] {
    click_at(tab, meadow)
    tab.type("Name", "Folly")
    tab.click(css("dialog button", text: label))
    tab.click("Save")
    expect driver.saved(tab).places[12..].map(place => place.symbol) == [symbol]
  }
}

test "removing places takes them out of their lines, and Undo makes the lines whole" {
  town = sample_with([number_7(), coast()])
  tab = open_map(town: town, has_motion: false)
  stages: List<(Text, List<(List<PlaceId>, List<Minutes>)>)> = [
    ("Market", [([home, clock, office], [10, 7]), ([clock, harbor, hermit], [5, 10])]),
    ("Hermit's Hut", [([home, clock, office], [10, 7]), ([clock, harbor], [5])]),
    ("Harbor", [([home, clock, office], [10, 7])]),
  ]

  for (name, expected) in stages {
    tab.click(role(:tab, "Places"))
    tab.click("Change {name}")
    tab.click("Remove")
    expect driver.saved(tab).lines.map(it => (it.stops, it.hops)) == expected
    driver.expect_trips(tab, ["Office 23 min"])
  }

  for _ in 0..3 { tab.click("Undo") }
  expect driver.saved(tab) == town
}

test "the Places tab counts each place's lines beside its links, running or not" {
  tab = open_map(town: sample_with([number_7().switched(false), coast()]), has_motion: false)
  tab.click(role(:tab, "Places"))
  rows = tab.texts(css("aside li"))
  expect [rows[home], rows[cafe], rows[clock]]
    == ["Home 2 links, 1 line", "Corner Café 2 links, 0 lines", "Clock Tower 3 links, 2 lines"]
}

test "a second Home is accepted, and has none of the first one's links or journeys" {
  tab = open_map(has_motion: false)
  before = trips(tab)
  driver.add_listed_place(tab, "Home")
  rows = tab.texts(css("aside li"))
  expect rows.size == 13 and rows.first() == "Home 2 links" and rows.last() == "Home 0 links"
  tab.click(role(:tab, "Journeys"))
  expect trips(tab) == before[..10] + ["Hermit's Hut no way there", "Home no way there"]
}

test "a name may have 28 letters, but not 29" {
  tab = open_map(has_motion: false)
  driver.add_listed_place(tab, "a".repeat(29))
  expect tab.texts(css("dialog [role=alert]")) == ["Give it a name of 1 to 28 letters."]
  tab.type("Name", "a".repeat(28))
  tab.click("Save")
  expect tab.count(role(:dialog)) == 0 and driver.saved(tab).places.last()?.name == "a".repeat(28)
}

test "a 41st place is refused, and its form keeps the name" {
  var town = copy sample
  while town.places.size < 40 { town.add_place("Hut", :house, island.vacant_spot(town)) }
  tab = open_map(town: town, has_motion: false)
  driver.add_listed_place(tab, "Pond")
  expect tab.texts(css("dialog [role=alert]"))
    == ["A map has room for 40 places. Remove one first."]
  expect tab.value("Name") == "Pond"
  tab.click("Cancel")
  expect tab.is_disabled("Undo") and driver.saved(tab) == town
}
