import test_tabs { BrowserTab, css, role }
import ../map/plane { Point, point }
import ../rules/link { Link, Minutes }
import ../rules/name { Name }
import ../rules/timetable { pairs }
import ../rules/town { Coordinate, Spot, Town }
import ../testing/driver {
  click_at, color, open_map, pick_ends, save_link, settle, show_sketch, tag_between, trips,
}
import ../testing/landmarks { cafe, clock, east, hermit, home, market, office, west }
import ../testing/towns { add_unchecked, bus, sample_with }

with test_tabs

test "a link gives the hermit a time" {
  tab = open_map()
  pick_ends(tab, "Link", hermit, office)
  expect tab.value("Minutes") == ""
  save_link(tab, "Bus", "25")
  expect trips(tab).last() == "Hermit's Hut 63 min"
  tab.click(css(".trip", showing: "Hermit"))
  expect tab.texts(css(".legs li")).last() == "Bus to Hermit's Hut 25 min"
}

test "a slower link beside a quicker one lengthens nothing" {
  tab = open_map()
  pick_ends(tab, "Link", home, cafe)
  before = trips(tab)
  expect tab.has_text(role(:dialog), "now takes 8 min")
  save_link(tab, "Bus", "90")
  expect trips(tab) == before and tab.is_enabled("Undo")
}

test "minutes that make no sense are refused" {
  set_time_limit(2m)
  tab = open_map()
  pick_ends(tab, "Link", home, office)
  for minutes in ["", "0", "-3", "2.5", "1000", "soon"] {
    save_link(tab, "Bus", minutes)
    expect tab.count(role(:dialog)) == 1
  }

  tab.type("And", "Home")
  save_link(tab, "Bus", "5")
  expect tab.is_visible("Choose two different places.")
  tab.click("Cancel")
  expect tab.is_disabled("Undo")
}

test "minutes that can't be read outlast a click on the mode that's already chosen" {
  tab = open_map(has_motion: false)
  driver.start_link(tab, "Home", "Office")
  tab.type("Minutes", "1:30")
  tab.click(css("dialog button", text: "Walk"))
  expect tab.value("Minutes") == "1:30"
}

test "a half-made link is dropped by a second click, a click on the ground or another tool" {
  tab = open_map()
  pick_ends(tab, "Link", home, home)
  at = show_sketch(tab)
  click_at(tab, at[cafe])
  expect tab.has_text(css(".hint"), "From Corner Café")
  click_at(tab, at[hermit].mix(at[office], 0.5))
  click_at(tab, at[office])
  tab.click("Explore")
  tab.click("Link")
  click_at(tab, at[home])
  expect tab.count(role(:dialog)) == 0 and tab.has_text(css(".hint"), "From Home")
}

fn pixels_across(tab: BrowserTab, middle: Point) -> List<Text> {
  List.filled_by(12, at => color(tab, middle + point(F64(at - 6), 0.0)))
}

test "a click on a link's minutes changes or removes it" {
  tab = open_map()
  at = show_sketch(tab)
  train = tag_between(at[west], at[east])
  sixteen = pixels_across(tab, train)
  click_at(tab, train)
  expect tab.value("Minutes") == "16"
  save_link(tab, "Train", "17")
  settle()
  expect trips(tab).has("Office 39 min") and pixels_across(tab, train) != sixteen
  click_at(tab, train)
  tab.click("Remove")
  expect trips(tab).has("Office 40 min")
}

test "boots take one minute, whatever was typed before they were chosen" {
  tab = open_map()
  tab.click(role(:tab, "Links"))
  tab.click("Add a link")
  tab.type("And", "Office")
  tab.type("Minutes", each("30", "", "soon"))
  tab.click(css("dialog button", text: "Boots"))
  expect not tab.is_visible("Minutes") and tab.has_text(role(:dialog), "always take one minute")
  tab.click("Save")
  expect tab.texts(css("tbody tr:has(button)")).last() == "Boots Home – Office 1"
  tab.click(role(:tab, "Journeys"))
  expect trips(tab)[0] == "Office was 38 1 min"
}

test "a link that's changed to boots takes one minute, but a look at them loses no minutes" {
  tab = open_map()
  tab.click(role(:tab, "Links"))
  tab.click("Home – Market")
  for mode in ["Boots", "Train"] { tab.click(css("dialog button", text: mode)) }
  expect tab.value("Minutes") == "11"
  tab.click(css("dialog button", text: "Boots"))
  tab.click("Save")
  tab.click(role(:tab, "Journeys"))
  expect trips(tab)[0] == "Market was 27 1 min"
}

test "boots that are saved from the form are put on" {
  tab = open_map()
  tab.click("Find the best pair")
  tab.click("Wear the boots")
  tab.click(role(:tab, "Links"))
  tab.click("Add a link")
  tab.click(css("dialog button", text: "Boots"))
  tab.click("Save")
  tab.click(role(:tab, "Journeys"))
  expect trips(tab)[0] == "Corner Café was 8 1 min"
}

test "a click on a link's minutes opens that link, and not one whose minutes had no room" {
  var town = Town()
  spots: List<(Coordinate, Coordinate)> = [(-300, 0), (300, 0), (-200, -6), (200, -6), (0, -68)]
  for (x, y) in spots { town.add_place("Hut", :house, Spot { x, y }) }

  // The train's middle is too near the fifth place to show its minutes, and the bus's is beside it.
  town.add_link(Link(0, 1, :train, 40))
  town.add_link(Link(2, 3, :bus, 15))
  tab = open_map(town: town)
  tab.click("Sketch")
  settle()
  at = driver.markers(tab, :sketch, town: town)
  bus = tag_between(at[2], at[3])
  expect driver.tag_color(tab, bus) == "#b3590a"
  click_at(tab, bus)
  expect tab.value("Minutes") == "15"
}

test "a second pair of boots between the same places is refused, whether it's added or changed" {
  set_time_limit(2m)
  reason = "Those two places already have a pair of boots."
  tab = open_map(has_motion: false)
  driver.start_link(tab, "Home", "Office")
  driver.save_boots(tab)
  driver.start_link(tab, "Office", "Home")
  driver.save_boots(tab)
  expect tab.texts(css(".boots li")) == ["Home and Office"] and tab.is_visible(reason)
  tab.click("Cancel")

  tab.click("Home – Market")
  tab.type("And", "Office")
  driver.save_boots(tab)
  expect tab.texts(css(".boots li")) == ["Home and Office"] and tab.is_visible(reason)
  tab.click("Cancel")
  expect tab.texts(css("tbody tr:has(button)")).has("Bus Home – Market 11")

  tab.click("Home – Office")
  tab.click("Save")
  expect tab.count(role(:dialog)) == 0
  tab.click("Remove the boots between Home and Office")
  tab.click(role(:tab, "Journeys"))
  expect trips(tab).has("Office 38 min")
}

fn link_rows(tab: BrowserTab) -> List<Text> {
  tab.click(role(:tab, "Links"))
  tab.texts(css("tbody tr:has(button)"))
}

fn enter(tab: BrowserTab, from: Str, to: Str, mode: Str, minutes: Str) {
  driver.start_link(tab, from, to)
  save_link(tab, mode, minutes)
}

fn messages(tab: BrowserTab) -> List<Text> {
  tab.texts(css(".toast"))
    .map(text => Text(text.strip_suffix(" ×") else panic("it can't be dismissed")))
}

fn open_row(tab: BrowserTab, row: Int) {
  tab.click(role(:tab, "Links"))
  tab.click(css("tbody tr:nth-child({row} of :has(button)) button"))
}

test "a train goes beside a bus, and its form won't make it a second bus" {
  set_time_limit(2m)
  tab = open_map(has_motion: false)
  enter(tab, "Home", "Market", "Train", "5")
  expect messages(tab) == []
  rows = link_rows(tab)
  expect rows.size == 14 and rows[2] == "Bus Home – Market 11"
  driver.expect_trips(tab, ["Market 5 min"])

  open_row(tab, 14)
  save_link(tab, "Bus", "7")
  expect tab.texts(css("dialog [role=alert]"))
    == ["Those two places already have a bus link. Change that one instead."]
  expect tab.texts(css("dialog [aria-pressed=true]")) == ["Bus"] and tab.value("Minutes") == "7"
  expect driver.saved(tab).links[13] == Link(home, market, :train, 5)
  save_link(tab, "Train", "4")
  expect messages(tab) == []
  driver.expect_trips(tab, ["Market 4 min"])
}

test "a walk that's entered again is brought up to date in its own row, until Undo" {
  set_time_limit(2m)
  tab = open_map(has_motion: false)
  before = link_rows(tab)
  enter(tab, "Corner Café", "Home", "Walk", "6")
  expect messages(tab) == ["The walk between Home and Corner Café now takes 6 min. It was 8."]
  expect before.size == 13 and link_rows(tab) == [Text("Walk Home – Corner Café 6")] + before[1..]
  driver.expect_trips(tab, ["West Station 13 min", "Office 36 min"])
  tab.click("Undo")
  expect link_rows(tab) == before and tab.is_disabled("Undo")
  driver.expect_trips(tab, ["Corner Café 8 min", "Office 38 min"])
}

test "a walk that's entered just as it was leaves nothing to undo" {
  tab = open_map(has_motion: false)
  before = link_rows(tab)
  enter(tab, "Home", "Corner Café", "Walk", "8")
  expect messages(tab) == ["The walk between Home and Corner Café already takes 8 min."]
  expect link_rows(tab) == before and tab.is_disabled("Undo") and tab.count(role(:dialog)) == 0
}

test "a slower walk that would lengthen a journey is left for the link's own form" {
  set_time_limit(2m)
  tab = open_map(has_motion: false)
  before = trips(tab)
  enter(tab, "Home", "Corner Café", "Walk", "90")
  expect messages(tab) == [
    "The walk between Home and Corner Café still takes 8 min, since adding a link never lengthens a journey. To make it 90, open it in the Links tab.",
  ]

  expect link_rows(tab)[0] == "Walk Home – Corner Café 8" and tab.is_disabled("Undo")
  driver.expect_trips(tab, before)
  open_row(tab, 1)
  save_link(tab, "Walk", "90")
  driver.expect_trips(tab, ["Corner Café 30 min"])
}

test "a slower walk is taken if a bus beside it is quicker anyway" {
  set_time_limit(2m)
  tab = open_map(has_motion: false)
  enter(tab, "Home", "Corner Café", "Bus", "5")
  enter(tab, "Home", "Corner Café", "Walk", "12")
  expect messages(tab) == ["The walk between Home and Corner Café now takes 12 min. It was 8."]
  expect link_rows(tab)[0] == "Walk Home – Corner Café 12"
  driver.expect_trips(tab, ["Corner Café 5 min"])
}

test "the Link tool brings a bus up to date, and that's saved" {
  set_time_limit(2m)
  tab = open_map()
  pick_ends(tab, "Link", market, home)
  save_link(tab, "Bus", "9")
  for _ in 0..2 {
    expect link_rows(tab).filter(row => row.contains("Home") and row.contains("Market"))
      == ["Bus Home – Market 9"]
    driver.expect_trips(tab, ["Clock Tower 18 min", "Harbor 35 min"])
    tab.reload()
  }
}

test "a line's hop isn't a link, so a bus link goes beside it" {
  set_time_limit(2m)
  town = sample_with([bus("No. 7", 6, [home, market, clock], [6, 4])])
  tab = open_map(town: town, has_motion: false)
  enter(tab, "Market", "Clock Tower", "Bus", "3")
  rows = link_rows(tab)
  expect rows.size == 14 and rows[4] == "Walk Market – Clock Tower 9"
  expect driver.saved(tab).lines == town.lines
  driver.expect_trips(tab, ["Clock Tower 14 min"])
}

fn places_named(names: [Name]) -> Town {
  var town = Town()
  for at, name in names {
    town.add_place(name, :house, Spot { x: at % 5 * 150 - 300, y: at / 5 * 150 })
  }

  town
}

test "an older map opens with its three walks, and each can be saved or removed" {
  set_time_limit(2m)
  var town = places_named(["A", "B"])
  add_unchecked(edit town, [12, 8, 8].map(minutes => Link(0, 1, :walk, Minutes(minutes))))
  tab = open_map(town: town, has_motion: false)
  expect link_rows(tab) == ["Walk A – B 12", "Walk A – B 8", "Walk A – B 8"]
  enter(tab, "A", "B", "Walk", "6")
  expect messages(tab) == ["The walk between A and B now takes 6 min. It was 8."]
  expect link_rows(tab) == ["Walk A – B 12", "Walk A – B 6", "Walk A – B 8"]
  open_row(tab, 1)
  save_link(tab, "Walk", "11")
  expect link_rows(tab) == ["Walk A – B 11", "Walk A – B 6", "Walk A – B 8"]
  open_row(tab, 2)
  tab.click("Remove")
  expect link_rows(tab) == ["Walk A – B 11", "Walk A – B 8"]
}

test "a full map takes a link again, but no new one" {
  set_time_limit(3m)
  var town = places_named(List.filled_by(19, at => Name("{Char(u8(65 + at))}")))
  town.add_link(Link(0, 1, :walk, 9))
  for (from, to) in pairs(town.places.map(place => place.id))[1..160] {
    town.add_link(Link(from, to, :bus, 20))
  }

  tab = open_map(town: town, has_motion: false)
  enter(tab, "B", "A", "Walk", "4")
  expect driver.saved(tab).links == [Link(0, 1, :walk, 4)] + town.links[1..]
  enter(tab, "A", "B", "Bus", "4")
  expect tab.is_visible("A map has room for 160 links. Remove one first.")
  expect driver.saved(tab).links.size == 160
}

test "a new link that's saved at once asks for its minutes" {
  tab = open_map(has_motion: false)
  tab.click(role(:tab, "Links"))
  tab.click("Add a link")
  tab.click("Save")
  expect tab.texts(css("dialog [role=alert]")) == ["Say how many minutes it takes."]
}
