import test_tabs { BrowserTab, css, role }
import ../rules/link { Link }
import ../rules/town { Spot, Town }
import ../testing/driver {
  canvas, expect_trips, has_badge, legs_to, markers, open_map, settle, tag_between, tag_color,
  trips,
}
import ../testing/landmarks { east, hermit, home, market, office, west }
import ../testing/towns { coast, number_7, sample_with }

with test_tabs

test "the journeys from Home are listed nearest first, and the hermit has no time" {
  expect trips(open_map()) == [
    "Corner Café 8 min", "Market 11 min", "West Station 15 min", "Clock Tower 20 min",
    "Beacon Park 27 min", "School 28 min", "East Station 31 min", "Harbor 37 min", "Gran's 37 min",
    "Office 38 min", "Hermit's Hut no way there",
  ]
}

test "a journey opens to show its legs, in the direction that they're traveled" {
  tab = open_map()
  tab.type("Starting from", "Office")
  tab.click(css(".trip", showing: "Beacon Park"))
  expect tab.texts(css(".legs li"))
    == ["Walk to East Station 7 min", "Train to West Station 16 min", "Walk to Beacon Park 12 min"]

  widths = tab.bounding_boxes(css("[aria-expanded=true] .strip span")).map(box => box.width)
  expect (widths[1] / widths[0]).is_near(16.0 / 7.0, 0.02)
  tab.click(css(".trip", showing: "Beacon Park"))
  expect tab.count(css(".legs li")) == 0
}

test "from the hermit's hut, everywhere else is offshore" {
  tab = open_map()
  tab.type("Starting from", "Hermit's Hut")
  settle()
  expect trips(tab).count(trip => trip.ends_with("no way there")) == 11
  expect has_badge(tab, markers(tab, :rings(hermit))[hermit], fill: "#b5382c")
}

test "pointing at a place fades the links that aren't on the way there" {
  tab = open_map()
  at = markers(tab, :time(home))
  bus = tag_between(at[home], at[market])
  train = tag_between(at[west], at[east])
  tab.point_at(canvas(), at[office].x, at[office].y)
  settle()
  expect tag_color(tab, train) == "#27466e" and tag_color(tab, bus) != "#b3590a"
  tab.hover(css(".trip", showing: "Market"))
  settle()
  expect tag_color(tab, train) != "#27466e" and tag_color(tab, bus) == "#b3590a"

  // The way home takes the train against the direction in which it was entered.
  tab.type("Starting from", "Office")
  tab.click("Time")
  tab.hover(css(".trip", showing: "Home"))
  settle()
  expect tag_color(tab, train) == "#27466e" and tag_color(tab, bus) != "#b3590a"
}

// The part of the window in which the list can be seen, from top to bottom.
fn list_span(tab: BrowserTab, window_height: F64) -> (F64, F64) {
  panel = tab.bounding_box(role(:tabpanel))
  (max(panel.y, 0.0) - 1.0, min(panel.y + panel.height, window_height) + 1.0)
}

fn legs_in_sight(tab: BrowserTab, window_height: F64) -> List<Text> {
  (top, bottom) = list_span(tab, window_height)
  var seen = List<Text>(), texts = tab.texts(css(".legs li"))
  for at, leg in tab.bounding_boxes(css(".legs li")) {
    if top <= leg.y and leg.y + leg.height <= bottom { seen.push(texts[at]) }
  }

  seen
}

test "on a short screen, opening Office brings its four legs into sight" {
  tab = open_map(has_motion: false)
  tab.resize(1280, 720)
  tab.click(css(".trip", showing: "Office"))
  expect legs_in_sight(tab, 720.0) == [
    "Walk to Corner Café 8 min",
    "Walk to West Station 7 min",
    "Train to East Station 16 min",
    "Walk to Office 7 min",
  ]
}

test "an opened journey shows its row, and all the legs that fit below it, on any screen" {
  set_time_limit(3m)
  var line = Town()
  for id in 0..40 {
    line.add_place("Stop {id}.", :house, Spot { x: 100 * id - 2000, y: 0 })
  }

  for id in 1..40 { line.add_link(Link(id - 1, id, :bus, 5)) }
  (width, height) = each((1280, 720), (1000, 500), (390, 800))
  tab = open_map(town: line, has_motion: false)
  tab.resize(width, height)

  // Each closes the one before, which moves the rows that are below that.
  for stop in [9, 39, 2, 30, 31, 12, 38] {
    target = css(".trip", showing: "Stop {stop}.")
    if stop % 2 == 0 { tab.click(target) } else { tab.press_in(target, "enter") }
    (row, (top, bottom)) = (tab.bounding_box(target), list_span(tab, F64(height)))
    expect top <= row.y and row.y + row.height <= bottom
    expect legs_in_sight(tab, F64(height)).size == stop or row.y < top + 2.0
  }
}

// The ways to Office and the park don't take the bus to Market, so it fades while one is lit.
fn is_route_lit(tab: BrowserTab) -> Bool {
  settle()
  at = markers(tab, :time(home))
  tag_color(tab, tag_between(at[home], at[market])) != "#b3590a"
}

test "a route goes out when its list is left by keyboard, unless its journey is open" {
  (tab, row) = (open_map(has_motion: false), css(".trip", showing: "Office"))
  tab.resize(1280, 720)
  is_open = each(false, true)
  for _ in 0..if is_open { 1 } else { 2 } { tab.click(row) }
  tab.focus(role(:tab, "Journeys"))
  tab.hover(row)
  expect is_route_lit(tab)
  tab.press("right")
  expect tab.is_visible("Add a place") and is_route_lit(tab) == is_open
}

type Exit = other_tab | no_way_there | place_removed

test "no row leaves its route lit once it has gone from under the pointer, however it went" {
  set_time_limit(2m)
  (tab, exit) = (open_map(has_motion: false), each(Exit.all))
  match exit {
    :other_tab => {}
    :no_way_there => driver.remove_link(tab, "West Station – Beacon Park")
    :place_removed => {
      tab.click(role(:tab, "Places"))
      tab.click("Change Office")
      tab.click("Remove")
      tab.click(role(:tab, "Journeys"))
    }
  }

  // Redo now takes the row away, and Undo brings it back.
  tab.press("ctrl+z")
  tab.focus(role(:tab, "Journeys"))
  tab.hover(css(".trip", showing: if exit == :no_way_there { "Beacon Park" } else { "Office" }))
  expect is_route_lit(tab)
  tab.press(if exit == :other_tab { "end" } else { "ctrl+shift+z" })
  tab.hover(css("h1"))
  tab.press(if exit == :other_tab { "home" } else { "ctrl+z" })
  expect trips(tab).has("Office 38 min") and not is_route_lit(tab)
}

test "a route that's lit from the map stays lit when the list goes" {
  tab = open_map(has_motion: false)
  tab.focus(role(:tab, "Journeys"))
  tab.hover(css(".trip", showing: "Office"))
  marker = markers(tab, :time(home))[office]
  tab.point_at(canvas(), marker.x, marker.y)
  tab.press("right")
  expect tab.is_visible("Add a place") and is_route_lit(tab)
}

test "a ride on No. 7 is one leg, with its stops, and its wait apart from its riding" {
  tab = open_map(town: sample_with([number_7()]), has_motion: false)
  expect_trips(tab, [
    "Market 11 min",
    "Clock Tower 16 min",
    "School 24 min",
    "East Station 29 min",
    "Office 23 min",
  ])

  expect legs_to(tab, "Market") == ["Bus to Market 11 min"]
  expect legs_to(tab, "Office") == ["No. 7 to Office 3 stops, wait 6, ride 17 23 min"]
  tab.type("Starting from", "Office")
  expect_trips(tab, ["Home 23 min", "Market 17 min"])
  tab.type("Starting from", "Market")
  expect legs_to(tab, "Clock Tower") == ["Walk to Clock Tower 9 min"]
}

test "a change of lines costs the second one's wait, and the bar shows each wait and each ride" {
  tab = open_map(town: sample_with([number_7(), coast()]), has_motion: false)
  expect_trips(tab, ["Harbor 25 min", "Hermit's Hut 35 min"])
  expect legs_to(tab, "Hermit's Hut") == [
    "No. 7 to Clock Tower 2 stops, wait 6, ride 10 16 min",
    "Coast to Hermit's Hut 2 stops, wait 4, ride 15 19 min",
  ]

  minute = tab.bounding_box(css("#trip-{hermit} .strip")).width / 35.0
  for (part, minutes) in [("wait", [6.0, 4.0]), ("ride", [10.0, 15.0])] {
    boxes = tab.bounding_boxes(css("#trip-{hermit} .{part}"))
    expect boxes.map(box => (box.width / minute).round()) == minutes
  }
}

test "of two equally quick journeys, the one with fewer boardings is shown" {
  expect legs_to(open_map(town: sample_with([number_7(wait: 5)])), "Market")
    == ["Bus to Market 11 min"]
}

test "with no wait, staying aboard is still one leg" {
  tab = open_map(town: sample_with([number_7(wait: 0)]), has_motion: false)
  expect legs_to(tab, "Market") == ["No. 7 to Market 1 stop, wait 0, ride 6 6 min"]
  expect legs_to(tab, "Office") == ["No. 7 to Office 3 stops, wait 0, ride 17 17 min"]
}
