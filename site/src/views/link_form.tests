import test_tabs { BrowserTab, css, role }
import ../driver { click_at, color, open_map, save_link, settle, show_sketch, tag_between, trips }
import ../map/chart { chart_of }
import ../map/plane { Point, point }
import ../rules/town { Coordinate, Spot, Town }

with test_tabs

const home = 0
const cafe = 1
const office = 6
const hermit = 11

fn start_link(from: Size, to: Size) -> BrowserTab {
  tab = open_map()
  at = show_sketch(tab)
  tab.click("Link")
  click_at(tab, at[from])
  click_at(tab, at[to])
  tab
}

test "a link gives the hermit a time" {
  tab = start_link(hermit, office)
  expect tab.value("Minutes") == ""
  save_link(tab, "Bus", "25")
  expect trips(tab).last() == "Hermit's Hut 63 min"
  tab.click(css(".trip", showing: "Hermit"))
  expect tab.texts(css(".legs li")).last() == "Bus to Hermit's Hut 25 min"
}

test "a slower link beside a quicker one lengthens nothing" {
  tab = start_link(home, cafe)
  before = trips(tab)
  expect tab.has_text(role(:dialog), "now takes 8 min")
  save_link(tab, "Walk", "90")
  expect trips(tab) == before and tab.is_enabled("Undo")
}

test "minutes that make no sense are refused" {
  set_time_limit(2m)
  tab = start_link(home, office)
  for minutes in ["", "0", "-3", "2.5", "1000", "soon"] {
    save_link(tab, "Bus", minutes)
    expect tab.count(role(:dialog)) == 1
  }

  tab.type("And", "Home")
  save_link(tab, "Bus", "5")
  expect tab.is_visible("Choose two different places.")
  tab.click("Cancel")
  expect tab.is_disabled("Undo")
}

test "a half-made link is dropped by a second click, a click on the ground or another tool" {
  tab = start_link(home, home)
  at = show_sketch(tab)
  click_at(tab, at[cafe])
  expect tab.has_text(css(".hint"), "From Corner Café")
  click_at(tab, at[hermit].mix(at[office], 0.5))
  click_at(tab, at[office])
  tab.click("Explore")
  tab.click("Link")
  click_at(tab, at[home])
  expect tab.count(role(:dialog)) == 0 and tab.has_text(css(".hint"), "From Home")
}

fn pixels_across(tab: BrowserTab, middle: Point) -> List<Text> {
  List.filled_by(12, at => color(tab, middle + point(F64(at - 6), 0.0)))
}

test "a click on a link's minutes changes or removes it" {
  tab = open_map()
  at = show_sketch(tab)
  train = tag_between(at[2], at[5])
  sixteen = pixels_across(tab, train)
  click_at(tab, train)
  expect tab.value("Minutes") == "16"
  save_link(tab, "Train", "17")
  settle()
  expect trips(tab).has("Office 39 min") and pixels_across(tab, train) != sixteen
  click_at(tab, train)
  tab.click("Remove")
  expect trips(tab).has("Office 40 min")
}

test "boots take one minute, whatever was typed before they were chosen" {
  tab = open_map()
  tab.click(role(:tab, "Links"))
  tab.click("Add a link")
  tab.type("And", "Office")
  tab.type("Minutes", each("30", "", "soon"))
  tab.click(css("dialog button", text: "Boots"))
  expect not tab.is_visible("Minutes") and tab.has_text(role(:dialog), "always take one minute")
  tab.click("Save")
  expect tab.texts(css("tbody tr:has(button)")).last() == "Boots Home – Office 1"
  tab.click(role(:tab, "Journeys"))
  expect trips(tab)[0] == "Office was 38 1 min"
}

test "a link that's changed to boots takes one minute, but a look at them loses no minutes" {
  tab = open_map()
  tab.click(role(:tab, "Links"))
  tab.click("Home – Market")
  for mode in ["Boots", "Train"] { tab.click(css("dialog button", text: mode)) }
  expect tab.value("Minutes") == "11"
  tab.click(css("dialog button", text: "Boots"))
  tab.click("Save")
  tab.click(role(:tab, "Journeys"))
  expect trips(tab)[0] == "Market was 27 1 min"
}

test "boots that are saved from the form are put on" {
  tab = open_map()
  tab.click("Find the best pair")
  tab.click("Wear the boots")
  tab.click(role(:tab, "Links"))
  tab.click("Add a link")
  tab.click(css("dialog button", text: "Boots"))
  tab.click("Save")
  tab.click(role(:tab, "Journeys"))
  expect trips(tab)[0] == "Corner Café was 8 1 min"
}

test "a click on a link's minutes opens that link, and not one whose minutes had no room" {
  var town = Town()
  spots: List<(Coordinate, Coordinate)> = [(-300, 0), (300, 0), (-200, -6), (200, -6), (0, -68)]
  for (x, y) in spots { town.add_place("Hut", :house, Spot { x, y }) }

  // The train's middle is too near the fifth place to show its minutes, and the bus's is beside it.
  town.add_link(Link(0, 1, :train, 40))
  town.add_link(Link(2, 3, :bus, 15))
  tab = open_map(town: town)
  tab.click("Sketch")
  settle()
  sketch = chart_of(town, :sketch)
  bus = tag_between(driver.marker(tab, sketch, 2), driver.marker(tab, sketch, 3))
  expect color(tab, bus - point(0.0, 6.5)) == "#b3590a"
  click_at(tab, bus)
  expect tab.value("Minutes") == "15"
}

test "a second pair of boots between the same places is refused, whether it's added or changed" {
  set_time_limit(2m)
  reason = "Those two places already have a pair of boots."
  tab = open_map(has_motion: false)
  driver.start_link(tab, "Home", "Office")
  driver.save_boots(tab)
  driver.start_link(tab, "Office", "Home")
  driver.save_boots(tab)
  expect tab.texts(css(".boots li")) == ["Home and Office"] and tab.is_visible(reason)
  tab.click("Cancel")

  tab.click("Home – Market")
  tab.type("And", "Office")
  driver.save_boots(tab)
  expect tab.texts(css(".boots li")) == ["Home and Office"] and tab.is_visible(reason)
  tab.click("Cancel")
  expect tab.texts(css("tbody tr:has(button)")).has("Bus Home – Market 11")

  tab.click("Home – Office")
  tab.click("Save")
  expect tab.count(role(:dialog)) == 0
  tab.click("Remove the boots between Home and Office")
  tab.click(role(:tab, "Journeys"))
  expect trips(tab).has("Office 38 min")
}

fn link_rows(tab: BrowserTab) -> List<Text> {
  tab.click(role(:tab, "Links"))
  tab.texts(css("tbody tr:has(button)"))
}

fn enter(tab: BrowserTab, from: Str, to: Str, mode: Str, minutes: Str) {
  driver.start_link(tab, from, to)
  save_link(tab, mode, minutes)
}

fn open_row(tab: BrowserTab, row: Int) {
  tab.click(role(:tab, "Links"))
  tab.click(css("tbody tr:nth-child({row} of :has(button)) button"))
}

test "a train goes beside a bus, and its form won't make it a second bus" {
  set_time_limit(2m)
  tab = open_map(has_motion: false)
  enter(tab, "Home", "Market", "Train", "5")
  rows = link_rows(tab)
  expect rows.size == 14 and rows[2] == "Bus Home – Market 11"
  driver.expect_trips(tab, ["Market 5 min"])

  open_row(tab, 14)
  save_link(tab, "Bus", "7")
  expect tab.texts(css("dialog [role=alert]"))
    == ["Those two places already have a bus link. Change that one instead."]
  expect tab.texts(css("dialog [aria-pressed=true]")) == ["Bus"] and tab.value("Minutes") == "7"
  expect driver.saved(tab).links[13] == Link(0, 3, :train, 5)
  save_link(tab, "Train", "4")
  driver.expect_trips(tab, ["Market 4 min"])
}
