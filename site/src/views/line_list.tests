import json
import test_tabs { BrowserTab, css, open_tab, role }
import ../paint/easel { Easel, FakeEasel, read_map }
import ../rules/link { Link }
import ../rules/town { Spot, Town }
import ../testing/driver { expect_trips, open_map, saved, settle, switch_line, trips }
import ../testing/radii { expect_true_radii }
import ../testing/towns { bus, coast, number_7, sample_with }

with test_tabs, Easel = FakeEasel {}

fn open_both() -> BrowserTab {
  open_map(town: sample_with([number_7(), coast()]), has_motion: false)
}

fn is_shown(place: Str) -> Bool {
  settle()
  read_map().places().has(place)
}

test "the tab lists each line, or says that there are none" {
  tab = open_both()
  tab.click(role(:tab, "Lines"))
  expect tab.texts(css("aside li")) == [
    "No. 7 Bus, 4 stops, wait 6 Home – Office",
    "Coast Train, 3 stops, wait 4 Clock Tower – Hermit's Hut",
  ]

  tab.click("Map your own")
  tab.click("Replace")
  expect tab.has_text(css("aside .empty"), "no lines yet")
}

test "a line brings the hut ashore in Time, and gives it a ring" {
  tab = open_both()
  expect is_shown("Hermit's Hut")
  tab.click("Rings")
  expect is_shown("Hermit's Hut 35 min")
  expect_true_radii(tab)
}

test "while a line is off the journeys name it and say how much slower they are, until Undo" {
  set_time_limit(2m)
  tab = open_both()
  expect tab.count(css(".stopped")) == 0
  switch_line(tab, "No. 7")
  expect tab.texts(css(".stopped")) == ["Not running: No. 7"]
  expect_trips(tab, [
    "Office 38 min +15",
    "Harbor 29 min +4",
    "Hermit's Hut 39 min +4",
    "Market 11 min",
  ])

  switch_line(tab, "Coast")
  expect tab.texts(css(".stopped")) == ["Not running: No. 7, Coast"]
  expect_trips(tab, ["Harbor 37 min +12", "Hermit's Hut no way there"])
  expect is_shown("Hermit's Hut cut off")
  tab.click("Undo")
  expect_trips(tab, ["Hermit's Hut 39 min +4"])
  tab.reload()
  tab.click(role(:tab, "Lines"))
  expect not tab.is_checked("No. 7 is running") and tab.is_checked("Coast is running")
  switch_line(tab, "No. 7")
  expect tab.count(css(".stopped, .delay")) == 0 and trips(tab).has("Office 23 min")
}

test "a saved file has the lines, their colors and their switches, in a fresh browser too" {
  tab = open_both()
  switch_line(tab, "No. 7")
  tab.click("More")
  tab.click("Save to a file")
  fresh = open_tab("/", browser: "fresh")
  fresh.set_reduced_motion(true)
  fresh.add_file("mine.json", "application/json", tab.downloads()[0].body)
  fresh.type("Map file", "mine.json")
  settle()
  expect saved(fresh).lines == [number_7().switched(false), coast()] and trips(fresh) == trips(tab)
}

test "the boots count the running lines, and a slower journey is compared with the boots on" {
  tab = open_both()
  tab.click("Find the best pair")
  expect tab.texts(css(".boots li")) == ["West Station and Harbor"]
  expect tab.has_text(css(".boots p"), "They shorten 24 journeys, by 340 min in all.")
  expect_trips(tab, ["Hermit's Hut was 35 30 min"])
  switch_line(tab, "No. 7")
  expect tab.has_text(css(".boots p"), "They shorten 28 journeys, by 386 min in all.")
  expect_trips(tab, ["Office was 38 29 min +6"])
  tab.click("Wear the boots")
  expect_trips(tab, ["Office 38 min +15"])
}

test "a tab that slept while another removed a line doesn't switch the wrong one" {
  tab = open_both()
  tab.click(role(:tab, "Lines"))
  tab.store(:local, "town", json.encode(sample_with([coast()])), is_heard: false)
  tab.click("No. 7 is running")
  expect saved(tab).lines == [coast()] and tab.is_checked("Coast is running")
}

test "a saved line that breaks a rule makes the map unreadable" {
  tab = open_both()
  tab.store(:local, "town", json.encode(saved(tab)).replace(`"wait":6`, `"wait":61`))
  tab.reload()
  expect tab.has_text(css(".toast"), "couldn't be read") and trips(tab).has("Office 38 min")
}

test "the longest journey that a map can have is listed, and is on its ring" {
  set_time_limit(2m)
  var town = Town()
  gap = each(100, 0)
  for id in 0..40 {
    town.add_place("Stop {id}", :bus_stop, Spot { x: gap * (id - 20), y: 0 })
  }

  for id in 1..40 {
    if id <= 12 {
      town.add_line(bus("Line {id}", 60, [id - 1, id], [999]))
    } else {
      town.add_link(Link(id - 1, id, :walk, 999))
    }
  }

  tab = open_map(town: town, has_motion: false)
  expect trips(tab).last() == "Stop 39 39681 min"
  tab.click("Rings")
  tab.hover(css("#trip-39"))
  expect is_shown("Stop 39 39681 min")
  expect_true_radii(tab)
}
