// What closes the forms for places, links and lines, and what doesn't.
import json
import test_tabs { BrowserTab, css, role, wait }
import ../driver { open_map, saved, trips }
import ../rules/sample { sample }
import ../rules/town { Spot }

with test_tabs

fn is_open(tab: BrowserTab) -> Bool { tab.count(css("dialog")) == 1 }

fn click_outside(tab: BrowserTab) {
  tab.point_at(css("dialog"), -60.0, 60.0)
  tab.pointer_down()
  tab.pointer_up()
}

fn open_form(tab: BrowserTab, list: Str, button: Str) {
  tab.click(role(:tab, list))
  tab.click(button)
}

fn add_mill_in_another_tab(tab: BrowserTab) {
  var town = saved(tab)
  town.add_place("Mill", :tower, Spot { x: 0, y: 0 })
  tab.store(:local, "town", json.encode(town))
}

const first_hop = "Minutes from stop 1 to stop 2"

test "a click outside keeps a line that's half entered, and closes a form that's untouched" {
  tab = open_map(town: sample, has_motion: false)
  open_form(tab, "Lines", "Add a line")
  for (field, text) in [("Name", "No. 7"), ("Wait (min)", "6"), (first_hop, "4")] {
    tab.type(field, text)
  }

  click_outside(tab)
  expect is_open(tab)
  expect ["Name", "Wait (min)", first_hop].map(field => tab.value(field)) == ["No. 7", "6", "4"]
  tab.press("escape")
  expect not is_open(tab) and saved(tab) == sample
  tab.click("Add a line")
  click_outside(tab)
  expect not is_open(tab)
}

test "a click outside keeps a link's minutes, and a place's symbol" {
  tab = open_map(has_motion: false)
  open_form(tab, "Links", "Add a link")
  tab.type("Minutes", "5")
  click_outside(tab)
  expect is_open(tab) and tab.value("Minutes") == "5"
  tab.click("Cancel")
  open_form(tab, "Places", "Add a place")
  tab.click("Tower")
  click_outside(tab)
  expect is_open(tab) and tab.attribute("Tower", "aria-pressed") == "true"
}

test "a form that another tab closes says why, and with no form there's no message" {
  tab = open_map(town: sample, has_motion: false)
  add_mill_in_another_tab(tab)
  expect trips(tab).has("Mill no way there") and tab.count(css(".toast")) == 0
  open_form(tab, "Lines", "Add a line")
  tab.type("Name", "No. 7")
  add_mill_in_another_tab(tab)

  // The person is in the other tab, and may not be back for a while.
  wait(1m)
  expect not is_open(tab) and tab.has_text(css(".toast"), "Another tab changed the map")
  tab.click(role(:tab, "Journeys"))
  expect trips(tab).count(row => row == "Mill no way there") == 2
}
