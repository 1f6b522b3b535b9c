import test_tabs { BrowserTab, css, role }
import ../map/plane { distance }
import ../rules/link { Link, PlaceId }
import ../rules/name { Name }
import ../rules/sample { sample }
import ../rules/town { Spot, Town }
import ../testing/driver { has_badge, open_map, pick_ends, pixel, scene_in, settle, trips }
import ../testing/landmarks { gran, hermit, home, office }

with test_tabs

// This is the sea's color, under 5% of the boots'.
const tinted_sea = "#b1cbce"

fn lace(tab: BrowserTab, from: PlaceId, to: PlaceId) {
  pick_ends(tab, "Boots", from, to)
  settle()
}

test "boots pull their two places together, while the camera stays back" {
  tab = open_map()
  lace(tab, home, office)
  var town = copy sample
  town.add_link(boots.between(home, office))
  (real, booted) = (scene_in(tab, :time(home)), scene_in(tab, :time(home), town: town))
  ends = [home, office].map(id => pixel(booted, booted.chart.marks[id].at))
  expect ends.all(end => has_badge(tab, end)) and distance(ends[0], ends[1]) < 70.0

  // The sea is tinted where Gran's used to be, which is inside the real town's coast.
  expect driver.color(tab, pixel(booted, real.chart.marks[gran].at)) == tinted_sea
  tab.click("Wear the boots")
  settle()
  expect [home, office].all(id => has_badge(tab, pixel(real, real.chart.marks[id].at)))
}

test "the list and the card say what the boots save, until they're taken off or removed" {
  tab = open_map()
  real = trips(tab)
  lace(tab, home, gran)
  expect trips(tab)[..4]
    == ["Gran's was 37 1 min", "Corner Café 8 min", "School was 28 10 min", "Market 11 min"]

  expect tab.texts(css(".boots p"))
    == ["They shorten 16 journeys, by 222 min in all. Home to Gran's drops from 37 min to 1."]

  tab.click("Wear the boots")
  expect trips(tab) == real
  tab.click("Wear the boots")
  tab.click("Remove the boots between Home and Gran's")
  expect trips(tab) == real
}

test "boots to an unreachable place save no invented minutes" {
  tab = open_map()
  lace(tab, hermit, office)
  expect trips(tab).last() == "Hermit's Hut 39 min"
  expect tab.texts(css(".boots p")) == ["They make 11 new journeys possible."]
}

test "a second pair keeps the first, the same pair isn't added twice, and either puts them on" {
  set_time_limit(2m)
  tab = open_map()
  lace(tab, home, gran)
  lace(tab, home, office)
  tab.click("Wear the boots")
  lace(tab, gran, home)
  expect tab.texts(css(".boots li")) == ["Home and Gran's", "Home and Office"]
  expect trips(tab)[..2] == ["Office was 38 1 min", "Gran's was 37 1 min"]
}

test "the page can find the best pair" {
  tab = open_map()
  tab.click("Find the best pair")
  expect tab.texts(css(".boots li")) == ["West Station and School"]
}

test "the best pair is found even if it's not on the mainland" {
  var town = Town()
  names: List<Name> = ["Home", "Shop", "Stop", "Pier", "Isle"]
  for at, name in names { town.add_place(name, :house, Spot { x: 100 * at, y: 0 }) }
  for link in [Link(0, 1, :walk, 2), Link(1, 2, :walk, 3), Link(3, 4, :bus, 50)] {
    town.add_link(link)
  }

  tab = open_map(town: town)
  tab.click("Find the best pair")
  expect tab.texts(css(".boots li")) == ["Pier and Isle"]
  expect tab.has_text(css(".boots p"), "by 49 min in all")
}

test "a reload goes back to Time and the first place, and puts the boots on" {
  tab = open_map(has_motion: false)
  driver.start_link(tab, "Home", "Office")
  driver.save_boots(tab)
  tab.click("Wear the boots")
  tab.click(role(:tab, "Journeys"))
  tab.type("Starting from", "Office")
  expect trips(tab).has("Home 38 min")
  expect tab.texts(css(".boots p")) == ["The boots are off, so these are the real times."]
  expect tab.texts(css(".views [aria-pressed=true]")) == ["Rings"]
  tab.reload()
  expect tab.texts(css(".views [aria-pressed=true]")) == ["Time"]
  expect tab.texts(css(".origin option:checked")) == ["Home"] and tab.is_checked("Wear the boots")
  expect trips(tab)[0] == "Office was 38 1 min"
}

test "boots beside a walk of one minute save nothing, so there's no best pair" {
  var town = Town()
  town.add_place("Flat", :house, Spot { x: -100, y: 0 })
  town.add_place("Shop", :shop, Spot { x: 100, y: 0 })
  town.add_link(Link(0, 1, :walk, 1))
  tab = open_map(town: town, has_motion: false)
  expect tab.is_disabled("Find the best pair")
  driver.start_link(tab, "Flat", "Shop")
  driver.save_boots(tab)
  expect tab.texts(css(".boots p")) == ["They don't shorten any journey."]
  tab.click(role(:tab, "Journeys"))
  expect trips(tab) == ["Shop 1 min"]
}
