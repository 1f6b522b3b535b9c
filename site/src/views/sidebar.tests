import test_tabs { BoundingBox, BrowserTab, css, role }
import ../rules/link { Link }
import ../rules/town { Spot, Town }
import ../testing/driver { open_map, save_link, saved, sidebar_width, trips }
import ../testing/towns { add_unchecked, bus }

with test_tabs

test "a town can be built from nothing, without touching the map" {
  tab = open_map(town: Town())
  tab.click(role(:tab, "Links"))
  expect tab.is_disabled("Add a link") and tab.is_disabled("Pick two places")
  tab.click(role(:tab, "Places"))
  for name in ["Flat", "Pier", "Work"] {
    tab.click("Add a place")
    tab.type("Name", name)
    tab.press("enter")
  }

  tab.click(role(:tab, "Links"))
  tab.click("Add a link")
  save_link(tab, "Walk", "6")
  tab.click("Add a link")
  tab.type(role(:field, "Between"), "Work")
  save_link(tab, "Train", "21")
  expect tab.texts(css("tbody tr:has(button)")) == ["Walk Flat – Pier 6", "Train Work – Pier 21"]
  tab.click(role(:tab, "Places"))
  expect tab.texts(css("aside li")) == ["Flat 1 link", "Pier 2 links", "Work 1 link"]
  tab.click(role(:tab, "Journeys"))
  expect trips(tab) == ["Pier 6 min", "Work 27 min"]
  expect Set.of(saved(tab).places.map(place => place.spot)).size == 3
}

test "a row of the sorted table opens its own link" {
  tab = open_map()
  tab.click(role(:tab, "Links"))
  tab.click(css("th button", showing: "Min"))
  tab.click("Home – Market")
  expect tab.value("Minutes") == "11"
  save_link(tab, "Bus", "4")
  tab.click(role(:tab, "Journeys"))
  expect trips(tab)[0] == "Market 4 min"
}

fn is_within(it: BoundingBox, frame: BoundingBox) -> Bool {
  frame.x - 1.0 <= it.x
    and it.x + it.width <= frame.x + frame.width + 1.0
    and frame.y - 1.0 <= it.y
    and it.y + it.height <= frame.y + frame.height + 1.0
}

fn window_of(width: Int, height: Int) -> BoundingBox {
  BoundingBox { x: 0.0, y: 0.0, width: F64(width), height: F64(height) }
}

fn journeys_in_sight(tab: BrowserTab, window: BoundingBox) -> List<Text> {
  (panel, rows) = (tab.bounding_box(role(:tabpanel)), trips(tab))
  var seen = List<Text>()
  for at, row in tab.bounding_boxes(css(".trip")) {
    if is_within(row, panel) and is_within(row, window) { seen.push(rows[at]) }
  }

  seen
}

test "on a phone that's held sideways, the lists can still be read and used with boots on" {
  set_time_limit(2m)
  (width, height) = each((932, 350), (915, 330))
  tab = open_map(has_motion: false, has_touch: true, window: (width, height))
  tab.tap("Find the best pair")
  expect tab.texts(css(".boots li")) == ["West Station and School"]
  tab.scroll_by(css("html"), 0.0, -5000.0)
  var read = List<Text>()
  for _ in 0..12 {
    seen = journeys_in_sight(tab, window_of(width, height))
    if seen.size >= 3 { read.append(seen.filter(row => not read.has(row))) }
    tab.scroll_by(role(:tabpanel), 0.0, 60.0)
  }

  expect read == trips(tab) and read.last() == "Hermit's Hut no way there"
  expect read.has("School was 28 16 min") and read.has("Harbor was 37 25 min")
  tab.tap("Wear the boots")
  expect trips(tab).has("School 28 min")
  for (list, title) in [
    ("Places", "Add a place"), ("Links", "Add a link"), ("Lines", "Add a line"),
  ] {
    tab.tap(role(:tab, list))
    tab.tap(title)
    expect tab.texts(css("dialog h2")) == [title]
    tab.press("escape")
  }
}

// Its names are as long as they can be, which makes the rows and the card tall.
fn wordy_town(pairs: Int) -> Town {
  var town = Town()
  for id in 0..20 {
    town.add_place("Wimbledon Common Windmill {10 + id}", :house, Spot { x: 100 * id, y: 0 })
  }

  for id in 1..10 { town.add_link(Link(id - 1, id, :walk, 999)) }
  boots = List.filled_by(pairs, at => Link(at % 20, (at + 2 + at / 20) % 20, :boots, 1))
  add_unchecked(edit town, boots)
  for at in 0..5 {
    town.add_line(bus("Hammersmith and Westbourne {at}", 60, [at, at + 2, at + 4], [400, 400]))
  }

  town.switch_line(0, false)
  town
}

// `box` may scroll, and so may the page. From one end of both to the other, all of these rows have
// to pass through the window, with room for this many of them `at_once`.
fn expect_rows_in_reach(tab: BrowserTab, window: BoundingBox, box: Str, rows: Str, at_once: Int) {
  tab.scroll_by(box, 0.0, -1e6)
  expect tab.bounding_boxes(rows)[0].y >= tab.bounding_box(box).y - 1.0
  tab.scroll_by(box, 0.0, 1e6)
  (frame, found) = (tab.bounding_box(box), tab.bounding_boxes(rows))
  for at, first in found {
    last = found[min(at + at_once, found.size) - 1]
    expect last.y + last.height - first.y <= min(frame.height, window.height) + 1.0
    expect is_within(last, BoundingBox {
      ..frame,
      y: first.y,
      height: frame.y + frame.height - first.y,
    })
  }

  expect not tab.overflows_horizontally(box)
  expect_on_page(tab, window, box)
}

// With the page scrolled up, nothing is above the window, and with it scrolled down, nothing below.
fn expect_on_page(tab: BrowserTab, window: BoundingBox, target: Str) {
  tab.scroll_by(css("html"), 0.0, -1e6)
  expect tab.bounding_boxes(target).all(it => it.y >= -1.0)
  tab.scroll_by(css("html"), 0.0, 1e6)
  expect tab.bounding_boxes(target).all(it => it.y + it.height <= window.height + 1.0)
  expect tab.bounding_boxes(target).all(it => it.x >= 0.0 and it.x + it.width <= window.width)
}

// The sidebar is beside the map from 897 pixels up.
const windows = [(320, 320), (320, 568), (896, 320), (897, 320), (1280, 500), (1280, 800)]

test "in any window, with any boots, scrolling reaches each row and button, and three rows at once" {
  set_time_limit(4m)
  (pairs, has_touch) = each((0, false), (1, true), (4, false), (151, true))
  tab = open_map(town: wordy_town(pairs), has_motion: false, has_touch: has_touch)
  for (list, rows) in [
    ("Journeys", "li"), ("Places", "li"), ("Links", "tbody tr"), ("Lines", "li"),
  ] {
    tab.click(role(:tab, list))
    for (width, height) in windows {
      tab.resize(width, height)
      window = window_of(width, height)
      expect_rows_in_reach(tab, window, role(:tabpanel), css("aside {rows}:has(button, .name)"), 3)
      expect list != "Links" or not tab.overflows_horizontally(css(".links"))
      (lists, card) = (tab.bounding_box(css("aside")), tab.bounding_box(css(".boots")))
      expect is_within(tab.bounding_box(role(:tabpanel)), lists) and not lists.overlaps(card)
      if list != "Journeys" { continue }
      expect_on_page(tab, window, css("aside, .boots"))
      if pairs > 0 {
        expect_rows_in_reach(tab, window, css(".boots ul"), css(".boots li"), 1)
      }
    }
  }
}

test "at 1280 by 800, the lists fill the room above the card, and the page doesn't scroll" {
  tab = open_map(has_motion: false)
  tab.click("Find the best pair")
  tab.scroll_by(css("html"), 0.0, 1e6)
  [masthead, lists, card] =
    tab.bounding_boxes(css(".masthead, aside, .boots")) else panic("there's one of each")
  expect masthead.y == 0.0 and lists.y == masthead.height and lists.width == sidebar_width
  expect card.y == lists.y + lists.height + 8.0 and card.y + card.height == 788.0
  expect tab.bounding_box(driver.canvas())
    == BoundingBox { ..window_of(928, 800), x: sidebar_width }
}
