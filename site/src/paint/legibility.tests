// Checks that each name can be read, from where Chromium's own letters fall.
import random
import test_tabs { BrowserTab, css, role }
import ../map/plane { Bounds, Point, distance, point }
import ../rules/link { Link }
import ../rules/name { Name }
import ../rules/sample { sample }
import ../rules/town { Town }
import ../testing/driver { canvas, open_map, settle }
import ../testing/landmarks { gran, harbor, hermit, home, office }
import ../testing/radii { expect_true_radii }
import ../testing/towns { add_random_links, scattered_town }
import ./easel { Easel, FakeEasel, Label, Reading, read_map }

with test_tabs, Easel = FakeEasel {}

// The badges are painted in the town's order, except that the center of the rings comes last.
fn badge_of(seen: Reading, town: Town, center: Str?, name: Str) -> Point {
  order = town.places.sorted_by(place => center == place.name[..])
  seen.badges[order.find_where(place => place.name == name) else panic("{name} isn't a place")]
}

fn controls(tab: BrowserTab) -> List<Bounds> {
  map = tab.bounding_box(canvas())
  tab.bounding_boxes(css(".tray, .hint")).map(it => {
    low = point(it.x - map.x, it.y - map.y)
    Bounds { low, high: low + point(it.width, it.height) }
  })
}

// Reads the map, on which no name may cover anything, be covered, or seem to be another place's.
fn read_legible(tab: BrowserTab, town: Town, center: Str?) -> Reading {
  settle()
  (seen, map) = (read_map(), tab.bounding_box(canvas()))
  captions = seen.tags + seen.ring_labels + [seen.bar_label].filter_map(it => it)
  things = captions.map(it => it.extent) + [seen.bar].filter_map(it => it) + controls(tab)
  for label in seen.labels {
    (name, box) = (label.name, label.extent())
    expect seen.labels.filter(it => it.extent().overlap(box) > 0.0).map(it => it.name) == [name]
    expect (name, things.filter(it => it.overlap(box) > 0.0)) == (name, [])
    expect (name, seen.badges.filter(it => label.gap(it) < seen.badge_radius)) == (name, [])
    expect box.low.x >= 0.0 and box.low.y >= 0.0
    expect box.high.x <= map.width and box.high.y <= map.height
    expect (name, is_tied_to(seen, label, badge_of(seen, town, center, name))) == (name, true)
  }

  seen
}

fn is_tied_to(seen: Reading, label: Label, own: Point) -> Bool {
  is_nearest = seen.badges.min_by(it => label.gap(it)) == own
    and seen.badges.min_by(it => distance(label.extent().middle(), it)) == own
  is_nearest or seen.has_line(label, own)
}

test "all twelve of the sample's names can be read in each view, on a desktop and on a phone" {
  set_time_limit(2m)
  tab = open_map(has_motion: false)
  tab.resize(each(1280, 390), 800)
  for view in ["Sketch", "Time", "Rings"] {
    tab.click(view)
    expect read_legible(tab, sample, if view == "Rings" { "Home" } else { none }).labels.size == 12
  }
}

test "a far place crowds the rings, but pointing or zooming shows the names that had no room" {
  set_time_limit(2m)
  tab = open_map(has_motion: false)
  driver.start_link(tab, "East Station", "Hermit's Hut")
  driver.save_link(tab, "Train", "180")
  tab.click(role(:tab, "Journeys"))
  tab.click("Rings")
  crowded = read_legible(tab, sample, "Home")
  expect crowded.places().has("Home") and crowded.places().has("Hermit's Hut 211 min")

  expect crowded.labels.size < 12
  expect_true_radii(tab)

  badge = badge_of(crowded, sample, "Home", "Market")
  tab.point_at(canvas(), badge.x, badge.y)
  expect read_legible(tab, sample, "Home").places().has("Market 11 min")

  // The wheel zooms about the middle of the canvas, so this brings the town there.
  middle = badge_of(crowded, sample, "Home", "Clock Tower").mix(badge, 0.3)
  driver.drag(tab, point(40.0, 400.0), point(40.0, 400.0) + driver.usual_canvas / 2.0 - middle)
  tab.pointer_up()
  for _ in 0..2 { tab.scroll_by(canvas(), 0.0, -300.0) }
  expect read_legible(tab, sample, "Home").labels.count(it => it.name != "Hermit's Hut") == 11
}

// Its places are in a few groups, with names of all lengths and journeys that are long and short.
fn town_to_label(seed: u64, places: Int) -> Town {
  stems = ["Inn", "Gypsy Quay", "Wimbledon Common Windmill"]
  names = List.filled_by(places, id => Name("{stems[id % 3]} {id}"))
  var rng = random.new(seed)
  var town = scattered_town(edit rng, names, 800, 600)
  add_random_links(edit town, edit rng, places + 4, [9, 30, 300])
  town
}

// How a row of the list reads on the map, where only the rings have times.
fn as_on_map(row: Str, name: Str, view: Str) -> Text {
  if view == "Rings" { "{name} {row.words().list().reversed()[1]} min" } else { name }
}

test "in any town and view, names can be read, and the start's and the chosen ones always show" {
  set_time_limit(4m)
  (seed, places, width) = each((1, 14, 390), (2, 24, 1280), (3, 40, 1280), (4, 40, 390))
  town = town_to_label(u64(seed), places)
  tab = open_map(town: town, has_motion: false)
  tab.resize(width, 800)
  start = town.place(town.timetable(true).mainland(none).last() else 0)?.name else ""
  tab.type("Starting from", start)
  rows = tab.texts(css("button.trip"))
  names = tab.texts(css("button.trip .name"))
  for at, view in ["Sketch", "Time", "Rings"] {
    center = if view == "Rings" { start[..] } else { none }
    tab.click(view)
    expect read_legible(tab, town, center).places().has(start)

    // One journey is opened, and another is pointed at.
    tab.click(css(".trips > li:nth-child({at + 1}) button"))
    tab.hover(css(".trips > li:nth-child({at + 2}) button"))
    settle()
    for row in [at, at + 1] {
      expect read_map().places().has(as_on_map(rows[row], names[row], view))
    }

    tab.click(css("[aria-expanded=true]"))
    tab.scroll_by(canvas(), 0.0, -300.0)
    tab.hover(css("h1"))
    _ = read_legible(tab, town, center)
  }
}

test "pointing at a place shows its name, whichever tool is in hand" {
  set_time_limit(2m)
  town = town_to_label(4, 40)
  tab = open_map(town: town, has_motion: false)
  tab.resize(390, 800)
  tab.click("Sketch")
  tab.click(each("Explore", "Link", "Draw"))
  before = read_legible(tab, town, none)
  hidden = town.places.filter(place => not before.places().has(place.name))
  name = hidden.min_by(place => place.spot.y.abs())?.name else panic("every name shows")
  badge = badge_of(before, town, none, name)
  tab.point_at(canvas(), badge.x, badge.y)
  expect read_legible(tab, town, none).places().has(name)
}

test "an open journey's name and time show even if its marker is off the canvas" {
  set_time_limit(2m)
  tab = open_map(has_motion: false)
  tab.click("Rings")
  settle()
  for _ in 0..3 { tab.scroll_by(canvas(), 0.0, -300.0) }
  expect not read_legible(tab, sample, "Home").places().has("Beacon Park 27 min")
  tab.click(css(".trip", showing: "Beacon Park"))
  tab.hover(css("h1"))
  expect read_legible(tab, sample, "Home").places().has("Beacon Park 27 min")
}

test "on a phone, with boots between Home and Office, the hermit's hut says there's no way there" {
  set_time_limit(2m)
  tab = open_map(has_motion: false)
  tab.resize(390, 664)
  driver.start_link(tab, "Home", "Office")
  driver.save_boots(tab)
  driver.expect_trips(tab, [
    "Office was 38 1 min",
    "East Station was 31 8 min",
    "Harbor was 37 14 min",
    "School was 28 23 min",
    "Gran's was 37 32 min",
  ])

  tab.click("Rings")
  expect read_legible(tab, sample, "Home").places().has("Hermit's Hut no way there")
  expect_true_radii(tab)
}

test "on a small screen, the hut has its words and its water, wherever journeys start" {
  set_time_limit(3m)
  (width, height, booted) = each((390, 664, office), (320, 568, gran), (932, 350, harbor))
  var town = copy sample
  town.add_link(Link(home, booted, :boots, 1))
  tab = open_map(town: town, has_motion: false)
  tab.resize(width, height)
  for start in sample.places[..hermit] {
    tab.type("Starting from", start.name)
    for (view, note) in [("Rings", "no way there"), ("Time", "cut off")] {
      tab.click(view)
      center = if view == "Rings" { start.name[..] } else { none }
      seen = read_legible(tab, town, center)
      expect seen.places().has(start.name) and seen.places().has("Hermit's Hut {note}")

      // Two islets that were any nearer could touch.
      hut = badge_of(seen, town, center, "Hermit's Hut")
      expect seen.badges.filter(it => distance(it, hut) < 5.0 * seen.badge_radius) == [hut]
    }
  }
}
