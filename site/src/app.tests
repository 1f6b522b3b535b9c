import test_tabs { BrowserTab, css }
import ./map/plane { Point, distance, point }
import ./map/rubber { warp }
import ./rules/link { Link, Minutes, PlaceId }
import ./rules/sample { sample }
import ./rules/town { Brush, Spot, Stroke, Town }
import ./testing/driver {
  canvas, click_at, color, drag, has_badge, markers, open_map, pixel, scene_in, settle, tag_color,
}
import ./testing/landmarks { cafe, clock, east, gran, hermit, home, market, office, park, west }
import ./testing/towns { bus, coast, number_7, sample_with }

with test_tabs

test "the page opens stretched by time, and can go back to the sketch" {
  tab = open_map()
  drawn = markers(tab, :sketch)[office]
  timed = markers(tab, :time(home))[office]
  expect has_badge(tab, timed) and not has_badge(tab, drawn)
  tab.click("Sketch")
  settle()
  expect has_badge(tab, drawn) and not has_badge(tab, timed)
}

test "the river moves with the sheet" {
  tab = open_map()
  (timed, bend) = (scene_in(tab, :time(home)), point(-7.5, -100.0))
  moved = warp(timed.pins, bend)
  expect color(tab, pixel(timed, moved)) == "#bcdcd9"
  expect color(tab, pixel(timed, bend)) != "#bcdcd9"
}

test "each link is drawn between its own places, in its mode's color" {
  tab = open_map()
  timed = markers(tab, :time(home))
  for (from, to, expected) in [
    (home, cafe, "#4f6b2f"),
    (home, market, "#b3590a"),
    (west, east, "#27466e"),
  ] {
    tag = driver.tag_between(timed[from], timed[to])
    expect tag_color(tab, tag) == expected
  }
}

test "the real easel writes a link's one digit in the middle of its tag" {
  tab = open_map()
  at = driver.show_sketch(tab)
  eight = driver.tag_between(at[home], at[cafe])
  pale = [-6.0, 0.0, 6.0].filter(across => {
    [-2.0, -1.0, 0.0, 1.0].any(
      down => tab.color_at(canvas(), eight.x + across, eight.y + down).r > 170
    )
  })

  expect pale == [0.0]
}

fn is_ring(tab: BrowserTab, at: Point) -> Bool {
  it = tab.color_at(canvas(), at.x, at.y)
  it.r - it.g > 40
}

test "a click centers the rings on a place, and a place 20 minutes away is on the second" {
  tab = open_map()
  (timed, ringed) = (markers(tab, :time(home)), markers(tab, :rings(home)))
  click_at(tab, timed[home])
  settle()
  (center, tower) = (ringed[home], ringed[clock])
  expect has_badge(tab, center, fill: "#b5382c") and has_badge(tab, tower)
  minute = distance(center, tower) / 20.0
  for (minutes, expected) in [(10.0, true), (19.0, false), (20.0, true), (21.0, false)] {
    expect is_ring(tab, center - point(minutes * minute, 0.0)) == expected
  }

  for (id, minutes) in [(market, 11.0), (gran, 37.0), (west, 15.0), (park, 27.0), (office, 38.0)] {
    at = ringed[id]
    expect has_badge(tab, at) and distance(center, at).is_near(minutes * minute, 0.001)
  }

  click_at(tab, center)
  settle()
  expect has_badge(tab, timed[home])
}

test "a drag pans the map, and the wheel zooms it, until it's fitted again" {
  tab = open_map()
  timed = markers(tab, :time(home))
  (house, work, shift) = (timed[home], timed[office], point(60.0, 40.0))
  drag(tab, point(40.0, 300.0), point(40.0, 300.0) + shift)
  tab.pointer_up()
  settle()
  expect has_badge(tab, house + shift) and has_badge(tab, work + shift)
  tab.scroll_by(canvas(), 0.0, -100.0)
  settle()
  expect not has_badge(tab, work + shift)
  tab.click("Fit the map")
  settle()
  expect has_badge(tab, house) and has_badge(tab, work)
}

test "the controls fit a phone, and a finger can center the rings" {
  tab = open_map(has_motion: false, has_touch: true, window: (360, 740), pixel_ratio: 2.0)
  expect not tab.overflows_horizontally(css("html"))
  expect tab.bounding_boxes(css(".tray")).all(box => box.x >= 0.0 and box.x + box.width <= 360.0)
  at = markers(tab, :time(home))[office]
  tab.finger_down(canvas(), at.x, at.y)
  tab.finger_up()
  expect tab.has_text(css(".hint"), "Distance from Office is exact")
}

test "clicking and typing at random breaks nothing" {
  set_time_limit(3m)
  open_map().run_random_steps(60)
}

fn fullest_town() -> Town {
  var town = Town()
  for id in 0..40 {
    town.add_place("Place {id}", :house, Spot { x: id % 8 * 170 - 600, y: id / 8 * 200 - 400 })
  }

  for at in 0..159 {
    (from, hop) = (at % 40, [1, 8, 9, 2][at / 40])
    town.add_link(Link(from, (from + hop) % 40, :bus, 10 * hop))
  }

  for row in 0..60 {
    spots = List.filled_by(50, column => Spot { x: column * 24 - 600, y: row * 15 - 450 })
    town.add_stroke(Stroke { brush: Brush.all[row % 5], spots })
  }

  town
}

test "the fullest town can be shown, and has room for one pair of boots" {
  set_time_limit(3m)
  tab = open_map(town: fullest_town())
  expect driver.trips(tab).last() == "Place 20 200 min"
  tab.click("Find the best pair")
  tab.click("Rings")
  settle()
  tab.click("Links")
  tab.click("Add a link")
  driver.save_link(tab, "Train", "1")
  expect tab.is_visible("A map has room for 160 links. Remove one first.")
}

fn fullest_with_lines() -> Town {
  var town = fullest_town()
  town.add_link(Link(0, 20, :walk, 500))
  for at in 0..12 {
    stops = List.filled_by(15, stop => PlaceId((3 * at + stop * [1, 3, 7, 9][at % 4]) % 40))
    town.add_line(bus("Line {at}", 5, stops, List.filled(14, Minutes(2 + at % 4))))
  }

  town
}

test "the fullest town with twelve full lines opens in each view, and its lines can be switched" {
  set_time_limit(4m)
  tab = open_map(town: fullest_with_lines(), has_motion: false)
  usual = driver.trips(tab)
  expect usual.has("Place 1 7 min")
  for view in ["Sketch", "Time", "Rings"] {
    tab.click(view)
    driver.switch_line(tab, "Line 0")
    settle()
    expect driver.trips(tab).has("Place 1 10 min +3")
    driver.switch_line(tab, "Line 0")
    settle()
    expect driver.trips(tab) == usual and tab.count(css(".toast")) == 0
  }
}

test "the fullest town takes a link again, quicker or slower, unless a journey would get longer" {
  set_time_limit(3m)
  town = fullest_with_lines()
  tab = open_map(town: town, has_motion: false)

  // Line 0 gets there in 7 minutes, and the bus link took 10.
  for (entered, kept) in [(999, 999), (3, 3), (4, 3)] {
    driver.start_link(tab, "Place 1", "Place 0")
    driver.save_link(tab, "Bus", "{entered}")
    expect driver.saved(tab).links == [Link(0, 1, :bus, Minutes(kept))] + town.links[1..]
  }
}

test "clicking and typing at random in a line's form breaks nothing" {
  set_time_limit(3m)
  tab = open_map(town: sample_with([number_7(), coast()]), has_motion: false)
  for _ in 0..4 {
    tab.reload()
    tab.click("Lines")
    if tab.is_enabled("Add a line") { tab.click("Add a line") }
    tab.run_random_steps(15)
  }
}

test "the page says when a saved map can't be read" {
  tab = open_map(saved_text: "not a town")
  expect tab.has_text(css(".toast"), "couldn't be read")
}

test "the scale bar is ten of the map's minutes long, and the hint gives the map's real error" {
  tab = open_map()
  (timed, times) = (scene_in(tab, :time(home)), sample.timetable(true))
  at = markers(tab, :time(home))
  minute =
    distance(pixel(timed, point(0.0, 0.0)), pixel(timed, point(timed.chart.minute_length, 0.0)))
  end = point(18.0 + 10.0 * minute, 95.0)
  expect color(tab, end - point(2.0, 0.0)) == "#3b2f26"
    and color(tab, end + point(2.0, 0.0)) == "#b4d3d0"

  var error = 0.0
  for a in 0..hermit {
    for b in 0..a {
      minutes = times.minutes(a, b) else panic("only the hermit is cut off")
      error += (distance(at[a], at[b]) / minute - F64(minutes)).abs() / 55.0
    }
  }

  expect error < 2.0 and tab.has_text(css(".hint"), "off by {error.to_fixed(1)} min")
}
