// Follows the example in README.md, step by step.
import test_tabs { css }
import ./map/plane { point }
import ./paint/easel { Easel, FakeEasel, read_map }
import ./testing/driver { click_at, legs_to, markers, open_map, save_link, saved, settle, trips }
import ./testing/radii { expect_true_radii }

with test_tabs, Easel = FakeEasel {}

test "the example runs as it's shown" {
  set_time_limit(2m)
  (home, station, office, park) = (0, 1, 2, 3)
  tab = open_map(has_motion: false)
  tab.click("Map your own")
  for (name, x, y) in [
    ("Home", 300.0, 450.0), ("Station", 450.0, 300.0), ("Office", 650.0, 350.0),
    ("Park", 500.0, 550.0),
  ] {
    settle()
    click_at(tab, point(x, y))
    tab.type("Name", name)
    tab.click("Save")
  }

  tab.click("Link")
  settle()
  drawn = markers(tab, :sketch, town: saved(tab))
  for (from, to, mode, minutes) in [
    (home, station, "Walk", "10"),
    (station, office, "Train", "15"),
    (home, park, "Walk", "12"),
  ] {
    for id in [from, to] { click_at(tab, drawn[id]) }
    save_link(tab, mode, minutes)
  }

  real = trips(tab)
  expect real == ["Station 10 min", "Park 12 min", "Office 25 min"]
  expect legs_to(tab, "Office") == ["Walk to Station 10 min", "Train to Office 15 min"]

  for button in ["Explore", "Rings"] { tab.click(button) }
  settle()
  expect read_map().places() == ["Home", "Station 10 min", "Office 25 min", "Park 12 min"]
  expect read_map().ring_labels.map(it => it.text)
    == ["5 min", "10 min", "15 min", "20 min", "25 min"]
  expect_true_radii(tab)

  tab.click("Boots")
  ringed = markers(tab, :rings(home), town: saved(tab))
  for id in [park, office] { click_at(tab, ringed[id]) }
  expect trips(tab).has("Office was 25 13 min")
  expect tab.texts(css(".boots p"))
    == ["They shorten 3 journeys, by 54 min in all. Office to Park drops from 37 min to 1."]
  tab.click("Wear the boots")
  expect trips(tab) == real
}
