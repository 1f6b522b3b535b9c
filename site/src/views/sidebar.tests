import test_tabs { css, role }
import ../driver { open_map, save_link, saved, trips }
import ../rules/town { Town }

with test_tabs

test "a town can be built from nothing, without touching the map" {
  tab = open_map(town: Town())
  tab.click(role(:tab, "Links"))
  expect tab.is_disabled("Add a link") and tab.is_disabled("Pick two places")
  tab.click(role(:tab, "Places"))
  for name in ["Flat", "Pier", "Work"] {
    tab.click("Add a place")
    tab.type("Name", name)
    tab.press("enter")
  }

  tab.click(role(:tab, "Links"))
  tab.click("Add a link")
  save_link(tab, "Walk", "6")
  tab.click("Add a link")
  tab.type(role(:field, "Between"), "Work")
  save_link(tab, "Train", "21")
  expect tab.texts(css("tbody tr:has(button)")) == ["Walk Flat – Pier 6", "Train Work – Pier 21"]
  tab.click(role(:tab, "Places"))
  expect tab.texts(css("aside li")) == ["Flat 1 link", "Pier 2 links", "Work 1 link"]
  tab.click(role(:tab, "Journeys"))
  expect trips(tab) == ["Pier 6 min", "Work 27 min"]
  expect Set.of(saved(tab).places.map(place => place.spot)).size == 3
}

test "a row of the sorted table opens its own link" {
  tab = open_map()
  tab.click(role(:tab, "Links"))
  tab.click(css("th button", showing: "Min"))
  tab.click("Home – Market")
  expect tab.value("Minutes") == "11"
  save_link(tab, "Bus", "4")
  tab.click(role(:tab, "Journeys"))
  expect trips(tab)[0] == "Market 4 min"
}
