// What closes the forms for places, links and lines, and what doesn't.
import json
import test_tabs { BrowserTab, css, role, wait }
import ../rules/sample { sample }
import ../rules/town { Spot }
import ../testing/driver { hop_field, open_map, saved, trips }
import ../testing/towns { number_7, sample_with }

with test_tabs

fn is_open(tab: BrowserTab) -> Bool { tab.count(css("dialog")) == 1 }

fn click_outside(tab: BrowserTab) {
  tab.point_at(css("dialog"), -60.0, 60.0)
  tab.pointer_down()
  tab.pointer_up()
}

fn open_form(tab: BrowserTab, list: Str, button: Str) {
  tab.click(role(:tab, list))
  tab.click(button)
}

fn add_mill_in_another_tab(tab: BrowserTab) {
  var town = saved(tab)
  town.add_place("Mill", :tower, Spot { x: 0, y: 0 })
  tab.store(:local, "town", json.encode(town))
}

const first_hop = hop_field(1)

test "a click outside keeps a line that's half entered, and closes a form that's untouched" {
  tab = open_map(town: sample, has_motion: false)
  open_form(tab, "Lines", "Add a line")
  for (field, text) in [("Name", "No. 7"), ("Wait (min)", "6"), (first_hop, "4")] {
    tab.type(field, text)
  }

  click_outside(tab)
  expect is_open(tab)
  expect ["Name", "Wait (min)", first_hop].map(field => tab.value(field)) == ["No. 7", "6", "4"]
  tab.press("escape")
  expect not is_open(tab) and saved(tab) == sample
  tab.click("Add a line")
  click_outside(tab)
  expect not is_open(tab)
}

test "a click outside keeps a link's minutes, and a place's symbol" {
  tab = open_map(has_motion: false)
  open_form(tab, "Links", "Add a link")
  tab.type("Minutes", "5")
  click_outside(tab)
  expect is_open(tab) and tab.value("Minutes") == "5"
  tab.click("Cancel")
  open_form(tab, "Places", "Add a place")
  tab.click("Tower")
  click_outside(tab)
  expect is_open(tab) and tab.attribute("Tower", "aria-pressed") == "true"
}

test "a form that another tab closes says why, and with no form there's no message" {
  tab = open_map(town: sample, has_motion: false)
  add_mill_in_another_tab(tab)
  expect trips(tab).has("Mill no way there") and tab.count(css(".toast")) == 0
  open_form(tab, "Lines", "Add a line")
  tab.type("Name", "No. 7")
  add_mill_in_another_tab(tab)

  // The person is in the other tab, and may not be back for a while.
  wait(1m)
  expect not is_open(tab) and tab.has_text(css(".toast"), "Another tab changed the map")
  tab.click(role(:tab, "Journeys"))
  expect trips(tab).count(row => row == "Mill no way there") == 2
}

fn tap_outside(tab: BrowserTab) {
  tab.finger_down(css("dialog"), -60.0, 60.0)
  tab.finger_up()
}

// A control, and what's typed in it in turn. A button is just pressed.
type Edit = (Text, List<Text>)

// The second name leaves the field as it was at first, in a new place or line.
const place_edits: List<Edit> = [("Name", ["Pond"]), ("Name", ["P", ""]), ("Tower", [])]

// "1:30" isn't a number, but it's still something that was typed.
const link_edits: List<Edit> = [
  ("Between", ["Office"]),
  ("And", ["Harbor"]),
  ("Train", []),
  ("Boots", []),
  ("Minutes", ["5"]),
  ("Minutes", ["1:30"]),
]

const line_edits: List<Edit> = [
  ("Name", ["Coast"]),
  ("Color", ["#123456"]),
  ("Train", []),
  ("Wait (min)", ["2"]),
  ("Stop 2", ["Harbor"]),
  (first_hop, ["3"]),
  ("Insert a stop at the end", []),
  ("Remove stop 2", []),
]

const forms: List<(Text, Text, List<Edit>)> = [
  ("Places", "Add a place", place_edits),
  ("Places", "Change Market", place_edits),
  ("Links", "Add a link", link_edits),
  ("Links", "Home – Market", link_edits),
  ("Lines", "Add a line", line_edits),
  ("Lines", "Change No. 7", line_edits),
]

test "any change to any form outlasts a click or a tap outside, and any form is easy to leave" {
  set_time_limit(3m)
  (list, button, edits) = each(forms)
  town = sample_with([number_7()])
  tab = open_map(town: town, has_motion: false)
  for at, (control, texts) in edits {
    open_form(tab, list, button)
    target = if control == "Between" { role(:field, control) } else { control }
    if texts.is_empty() { tab.click(target) }
    for text in texts { tab.type(target, text) }
    (shown, focused) = (tab.screen(), tab.count(css("dialog form :focus")))
    if at % 2 == 0 { click_outside(tab) } else { tap_outside(tab) }
    expect (control, is_open(tab)) == (control, true) and tab.screen() == shown
    expect tab.count(css("dialog form :focus")) == focused
    if at % 3 == 0 { tab.click("Cancel") } else { tab.press("escape") }
    expect not is_open(tab)
  }

  // A click inside changes nothing, even on the form's edge.
  for is_tap in [false, true] {
    tab.click(button)
    tab.point_at(css("dialog"), 8.0, 60.0)
    tab.pointer_down()
    tab.pointer_up()
    expect is_open(tab)
    if is_tap { tap_outside(tab) } else { click_outside(tab) }
    expect not is_open(tab)
  }

  expect saved(tab) == town and tab.count(css(".toast")) == 0
  tab.click(button)
  add_mill_in_another_tab(tab)
  expect not is_open(tab) and tab.count(css(".toast"), showing: "Another tab") == 1
}

test "there's no word of another tab for the help, or for a change that this tab made" {
  tab = open_map(town: sample, has_motion: false)
  tab.press("?")
  expect is_open(tab)
  add_mill_in_another_tab(tab)
  expect not is_open(tab)
  tab.click("Find the best pair")
  tab.click("Undo")
  open_form(tab, "Lines", "Add a line")
  expect is_open(tab) and tab.count(css(".toast")) == 0
}
