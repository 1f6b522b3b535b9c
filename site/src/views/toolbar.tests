import test_tabs { css }
import ../testing/driver { add_place, open_map }
import ../map/plane { point }

with test_tabs

test "a new map says what to do next, in each view" {
  tab = open_map(has_motion: false)
  tab.click("Map your own")
  add_place(tab, point(300.0, 400.0), "Flat")
  expect tab.texts(css("aside .empty")) == ["Add a second place, so that there's somewhere to go."]
  add_place(tab, point(600.0, 400.0), "Shop")
  expect tab.texts(css(".hint")) == ["Click to add more places, and then choose Link to join them."]
  tab.click("Time")
  expect tab.texts(css(".hint")) == ["Link two places, and the map will stretch."]
  tab.click("Rings")
  expect tab.texts(css(".hint")) == ["Nothing can be reached from Flat. Try giving it a link."]
}
