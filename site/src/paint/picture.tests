// Sending each figure from the browser to the fake is slow, so most of these skip the motion.
import test_tabs { BrowserTab, css }
import ../map/plane { distance, point }
import ../rules/boots
import ../rules/link { Link, Minutes }
import ../rules/sample { sample }
import ../rules/timetable { Timetable }
import ../rules/town { Coordinate, Spot, Town }
import ../testing/driver { canvas, drag, open_map, settle, show_sketch, tag_between, trips }
import ../testing/landmarks { cafe, hermit, home, school, west }
import ../testing/radii { expect_true_radii }
import ./easel { Easel, FakeEasel, Reading, read_map }

with test_tabs, Easel = FakeEasel {}

fn open_rings() -> BrowserTab {
  tab = open_map(has_motion: false)
  tab.click("Rings")
  settle()
  tab
}

test "the rings and the places are labeled with their own minutes, and the hermit with none" {
  tab = open_rings()
  seen = read_map()
  expect seen.ring_labels.map(it => it.text) == ["10 min", "20 min", "30 min", "40 min"]
  expect seen.places() == [
    "Home", "Corner Café 8 min", "West Station 15 min", "Market 11 min", "Clock Tower 20 min",
    "East Station 31 min", "Office 38 min", "School 28 min", "Harbor 37 min", "Gran's 37 min",
    "Beacon Park 27 min", "Hermit's Hut no way there",
  ]

  expect_true_radii(tab)
}

test "places stay on their rings through a zoom, a pan and a change of screen" {
  set_time_limit(2m)
  tab = open_rings()
  fitted = read_map().rings[0]
  for _ in 0..6 { tab.scroll_by(canvas(), 0.0, -300.0) }
  settle()
  expect read_map().rings[0].radius > 5.0 * fitted.radius
  expect_true_radii(tab)
  for _ in 0..10 { tab.scroll_by(canvas(), 0.0, 300.0) }
  drag(tab, point(40.0, 300.0), point(140.0, 350.0))
  tab.pointer_up()
  settle()
  expect read_map().rings[0].radius < 0.6 * fitted.radius
  expect_true_radii(tab)
  tab.resize(360, 740, pixel_ratio: 2.0)
  tab.click("Fit the map")
  settle()
  expect read_map().badges.all(badge => 0.0 < badge.x < 360.0)
  expect_true_radii(tab)
}

test "the rings agree with the list, with the boots on and with them off" {
  tab = open_rings()
  tab.click("Find the best pair")
  settle()
  expect trips(tab).has("School was 28 16 min") and read_map().places().has("School 16 min")
  expect_true_radii(tab)
  tab.click("Wear the boots")
  settle()
  expect trips(tab).has("School 28 min") and read_map().places().has("School 28 min")
  expect_true_radii(tab)
}

test "from the hermit's hut, no number is written anywhere" {
  tab = open_map(has_motion: false)
  tab.type("Starting from", "Hermit's Hut")
  settle()
  seen = read_map()
  expect seen.labels.map(it => it.note) == List.filled(11, Text("no way there")) + [""]
  expect seen.tags == [] and seen.ring_labels == [] and seen.bar_label is none
}

test "the springs leave every place exactly on its ring" {
  set_time_limit(2m)
  tab = open_map(has_motion: false)
  tab.set_reduced_motion(false)
  tab.type("Starting from", "Harbor")
  settle()
  expect read_map().places().has("Home 37 min")
  expect_true_radii(tab)
}

test "each link's tag has its own minutes, and the sketch has no other number" {
  at = show_sketch(open_map(has_motion: false))
  seen = read_map()
  expect seen.tags.size == sample.links.size
  for link in sample.links {
    middle = tag_between(at[min(link.from, link.to)], at[max(link.from, link.to)])
    expect seen.tags.first_where(tag => distance(tag.at, middle) < 1.0)?.text == "{link.minutes}"
  }

  expect seen.places() == sample.places.map(place => Text(place.name))
  expect seen.ring_labels == [] and seen.bar_label is none
}

test "a walk that's entered again has one tag, with its new minutes" {
  tab = open_map(has_motion: false)
  at = show_sketch(tab)
  driver.start_link(tab, "Corner Café", "Home")
  driver.save_link(tab, "Walk", "6")
  settle()
  tags = read_map().tags
  beside = tags.filter(tag => distance(tag.at, at[home].mix(at[cafe], 0.5)) < 60.0)
  expect tags.size == 13 and beside.map(tag => tag.text) == ["6"]
}

// By how many minutes the sample's distances are off, for someone who measures them with the bar.
fn error_by_scale_bar(seen: Reading, times: Timetable) -> F64 {
  var error = 0.0
  for a in 0..hermit {
    for b in 0..a {
      measured = seen.by_scale_bar(distance(seen.badges[a], seen.badges[b]))
      error += (measured - F64(times.minutes(a, b) else panic("only the hermit is cut off"))).abs()
    }
  }

  error / 55.0
}

test "the scale bar measures journeys as well as the hint says, at any zoom and with boots on" {
  set_time_limit(2m)
  var town = copy sample
  if each(false, true) { town.add_link(boots.between(west, school)) }
  tab = open_map(town: town, has_motion: false)
  var bar_labels = Set<Text?>()
  for turn in [0.0, -300.0, 300.0, 300.0] {
    for _ in 0..2 { tab.scroll_by(canvas(), 0.0, turn) }
    settle()
    seen = read_map()
    error = error_by_scale_bar(seen, town.timetable(true))
    expect error < 4.0 and tab.has_text(css(".hint"), "off by {error.to_fixed(1)} min")
    expect seen.labels.all(it => it.note == if it.name == "Hermit's Hut" { "cut off" } else { "" })
    expect turn != 0.0 or seen.labels.size == 12
    bar_labels.add(seen.bar_label?.text)
  }

  expect bar_labels.size >= 3
}

fn two_places(corner: Coordinate, minutes: Minutes) -> Town {
  var town = Town()
  town.add_place("Flat", :house, Spot { x: -corner, y: -corner })
  town.add_place("Shop", :shop, Spot { x: corner, y: corner })
  town.add_link(Link(0, 1, :walk, minutes))
  town
}

// Goes from all the way out to all the way in, and measures the one walk at each zoom.
fn expect_bar_fits_and_is_true(town: Town, width: Int) {
  tab = open_map(town: town, has_motion: false)
  tab.resize(width, 800)
  settle()
  for _ in 0..3 { tab.scroll_by(canvas(), 0.0, 300.0) }
  var last_walk = 0.0
  loop {
    settle()
    seen = read_map()
    walk = distance(seen.badges[0], seen.badges[1])
    expect seen.bar is some(bar)
      and 0.0 < bar.low.x
      and bar.high.x < tab.bounding_box(canvas()).width
    expect seen.by_scale_bar(walk).is_near(F64(town.links[0].minutes), 1e-6)
    if walk.is_near(last_walk, 1e-6) { return }
    last_walk = walk
    tab.scroll_by(canvas(), 0.0, -300.0)
  }
}

test "a two-minute town's scale bar fits the canvas and is true, at every zoom" {
  set_time_limit(2m)
  expect_bar_fits_and_is_true(two_places(150, 2), each(1280, 390))
}

test "the scale bar fits and is true however long a minute is on the sheet" {
  set_time_limit(3m)
  extremes: List<(Coordinate, Minutes)> = [(3000, 1), (3000, 999), (30, 1), (30, 999)]
  (corner, minutes) = each(extremes)
  expect_bar_fits_and_is_true(two_places(corner, minutes), 320)
}

// A label such as "30 min" takes up 44 pixels by 13.
fn expect_ring_labels_apart(seen: Reading) {
  for at, label in seen.ring_labels {
    for other in seen.ring_labels[..at] {
      expect (label.at.x - other.at.x).abs() > 44.0 or (label.at.y - other.at.y).abs() > 13.0
    }

    // Beside a place that's offshore, it would read as that place's time.
    for badge in seen.badges {
      is_offshore = seen.rings.all(ring => distance(badge, ring.center) > ring.radius + 1.0)
      expect not is_offshore or distance(badge, label.at) > 45.0
    }
  }
}

test "on a phone, the rings round East Station don't write their minutes over each other" {
  tab = open_map(has_motion: false)
  tab.resize(390, 800)
  tab.type("Starting from", "East Station")
  settle()
  expect read_map().ring_labels.size == 7
  expect_ring_labels_apart(read_map())
}

test "the rings' minutes are clear of each other round any place, even on a small screen" {
  set_time_limit(2m)
  tab = open_rings()
  tab.resize(each(320, 390), 740)
  tab.click("Find the best pair")
  for place in sample.places {
    tab.type("Starting from", place.name)
    settle()
    expect_ring_labels_apart(read_map())
  }
}
