import test_tabs { BoundingBox, BrowserTab, css, open_blank_tab, role }
import ../driver { open_map, save_link, saved, trips }
import ../rules/town { Town }

with test_tabs

test "a town can be built from nothing, without touching the map" {
  tab = open_map(town: Town())
  tab.click(role(:tab, "Links"))
  expect tab.is_disabled("Add a link") and tab.is_disabled("Pick two places")
  tab.click(role(:tab, "Places"))
  for name in ["Flat", "Pier", "Work"] {
    tab.click("Add a place")
    tab.type("Name", name)
    tab.press("enter")
  }

  tab.click(role(:tab, "Links"))
  tab.click("Add a link")
  save_link(tab, "Walk", "6")
  tab.click("Add a link")
  tab.type(role(:field, "Between"), "Work")
  save_link(tab, "Train", "21")
  expect tab.texts(css("tbody tr:has(button)")) == ["Walk Flat – Pier 6", "Train Work – Pier 21"]
  tab.click(role(:tab, "Places"))
  expect tab.texts(css("aside li")) == ["Flat 1 link", "Pier 2 links", "Work 1 link"]
  tab.click(role(:tab, "Journeys"))
  expect trips(tab) == ["Pier 6 min", "Work 27 min"]
  expect Set.of(saved(tab).places.map(place => place.spot)).size == 3
}

test "a row of the sorted table opens its own link" {
  tab = open_map()
  tab.click(role(:tab, "Links"))
  tab.click(css("th button", showing: "Min"))
  tab.click("Home – Market")
  expect tab.value("Minutes") == "11"
  save_link(tab, "Bus", "4")
  tab.click(role(:tab, "Journeys"))
  expect trips(tab)[0] == "Market 4 min"
}

fn open_on_phone(width: Int, height: Int) -> BrowserTab {
  tab = open_blank_tab()
  tab.add_touch_screen()
  tab.set_reduced_motion(true)
  tab.resize(width, height)
  tab.visit("/")
  tab
}

fn is_within(it: BoundingBox, frame: BoundingBox) -> Bool {
  frame.x - 1.0 <= it.x
    and it.x + it.width <= frame.x + frame.width + 1.0
    and frame.y - 1.0 <= it.y
    and it.y + it.height <= frame.y + frame.height + 1.0
}

fn window_of(width: Int, height: Int) -> BoundingBox {
  BoundingBox { x: 0.0, y: 0.0, width: F64(width), height: F64(height) }
}

fn journeys_in_sight(tab: BrowserTab, window: BoundingBox) -> List<Text> {
  (panel, rows) = (tab.bounding_box(role(:tabpanel)), trips(tab))
  var seen = List<Text>()
  for at, row in tab.bounding_boxes(css(".trip")) {
    if is_within(row, panel) and is_within(row, window) { seen.push(rows[at]) }
  }

  seen
}

test "on a phone that's held sideways, the lists can still be read and used with boots on" {
  set_time_limit(2m)
  (width, height) = each((932, 350), (915, 330))
  tab = open_on_phone(width, height)
  tab.tap("Find the best pair")
  expect tab.texts(css(".boots li")) == ["West Station and School"]
  tab.scroll_by(css("html"), 0.0, -5000.0)
  var read = List<Text>()
  for _ in 0..12 {
    seen = journeys_in_sight(tab, window_of(width, height))
    if seen.size >= 3 { read.append(seen.filter(row => not read.has(row))) }
    tab.scroll_by(role(:tabpanel), 0.0, 60.0)
  }

  expect read == trips(tab) and read.last() == "Hermit's Hut no way there"
  expect read.has("School was 28 16 min") and read.has("Harbor was 37 25 min")
  tab.tap("Wear the boots")
  expect trips(tab).has("School 28 min")
  for (list, title) in [
    ("Places", "Add a place"), ("Links", "Add a link"), ("Lines", "Add a line"),
  ] {
    tab.tap(role(:tab, list))
    tab.tap(title)
    expect tab.texts(css("dialog h2")) == [title]
    tab.press("escape")
  }
}
