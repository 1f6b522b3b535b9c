import test_tabs { css, wait }
import ../testing/driver { add_place, open_map, saved, settle, trips }
import ../map/plane { point }

with test_tabs

test "a blank map is ready for its first place, and isn't thrown away without asking" {
  tab = open_map()
  tab.click("Map your own")
  expect tab.count(css("dialog")) == 0 and tab.attribute("Place", "aria-pressed") == "true"
  tab.click("Rings")
  expect tab.has_text(css(".hint"), "put your home on the map")
  add_place(tab, point(400.0, 400.0), "Flat")
  tab.click("More")
  tab.click("Show the sample town")
  tab.click("Cancel")
  expect saved(tab).places.map(place => place.name) == ["Flat"]
  tab.click("More")
  tab.click("Show the sample town")
  tab.click("Replace")
  expect saved(tab) == sample
  tab.click("Undo")
  expect saved(tab).places.size == 1
}

test "a saved file opens as the same town" {
  tab = open_map()
  before = trips(tab)
  tab.click("More")
  tab.click("Save to a file")
  tab.add_file("mine.json", "application/json", tab.downloads()[0].body)
  tab.click("Map your own")
  tab.type("Map file", "mine.json")
  settle()
  expect saved(tab) == sample and trips(tab) == before
}

test "a file that isn't a map changes nothing" {
  tab = open_map()
  tab.add_file("other.json", "application/json", `{"name":"soup"}`.bytes)
  tab.type("Map file", "other.json")
  expect tab.has_text(css(".toast"), "isn't a map") and tab.is_disabled("Undo")
}

test "the picture is saved as a PNG" {
  set_time_limit(2m)
  tab = open_map()
  tab.click("More")
  tab.click("Save as a picture")

  // The browser encodes it in real time, which a wait of any length hardly takes. becomes_true
  // would look only twice, so this goes on until the test's time limit.
  while tab.downloads().is_empty() { wait(100ms) }
  expect tab.downloads()[0].body[1..4] == "PNG".bytes
}

// The first version of the page saved this.
const slow_boots = `{"places":[`
  + `{"id":0,"name":"Flat","symbol":"house","spot":{"x":0,"y":0}},`
  + `{"id":1,"name":"Pier","symbol":"anchor","spot":{"x":200,"y":0}},`
  + `{"id":2,"name":"Work","symbol":"office","spot":{"x":0,"y":200}}],"links":[`
  + `{"from":0,"to":1,"mode":"boots","minutes":30},`
  + `{"from":1,"to":2,"mode":"bus","minutes":12}],"strokes":[]}`

test "a map that was saved with slow boots still opens, and they take one minute" {
  tab = open_map()
  if each(true, false) {
    tab.add_file("old.json", "application/json", slow_boots.bytes)
    tab.type("Map file", "old.json")
  } else {
    tab.store(:local, "town", slow_boots)
    tab.reload()
  }

  settle()
  expect trips(tab) == ["Pier 1 min", "Work 13 min"]
}

test "Undo brings back a replaced map, even after a wood has been planted a tree at a time" {
  set_time_limit(4m)
  tab = open_map(has_motion: false)
  add_place(tab, point(480.0, 470.0), "Flat")
  mine = saved(tab)
  tab.click("More")
  tab.click("Start a blank map")
  tab.click("Replace")
  tab.click("Draw")
  tab.point_at(driver.canvas(), 400.0, 400.0)
  trees = 200
  for _ in 0..trees / 2 { tab.double_click(driver.canvas()) }
  expect saved(tab).strokes.size == trees
  for _ in 0..trees { tab.press("ctrl+z") }
  expect saved(tab) == Town() and tab.is_enabled("Undo")
  tab.click("Undo")
  expect saved(tab) == mine
}
