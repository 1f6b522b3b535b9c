// What becomes of a lit route when the map moves under a pointer that's at rest.
import json
import test_tabs { BrowserTab, css }
import ../paint/easel { Easel, FakeEasel, read_map }
import ../rules/link { Link }
import ../rules/sample { sample }
import ../testing/driver { canvas, from_window, open_map, settle }
import ../testing/landmarks { cafe, harbor, park }

with test_tabs, Easel = FakeEasel {}

// Where Beacon Park is in Time, in the usual window.
const park_marker = from_window(632.0, 169.0)

const park_route: List<Text> = ["8", "7", "12"]

// A link that's faint has no minutes.
fn minutes_shown() -> List<Text> {
  settle()
  read_map().tags.map(tag => tag.text)
}

// The map has to be just as it is with the pointer somewhere else.
fn expect_nothing_lit(tab: BrowserTab) {
  shown = minutes_shown()
  tab.hover(css("h1"))
  expect shown == minutes_shown() and shown.size > park_route.size
}

test "Beacon Park's route goes out when the rings take its marker away, unless it's open" {
  set_time_limit(2m)
  (tab, is_open) = (open_map(has_motion: false), each(false, true))
  tab.resize(1280, 800)
  if is_open { tab.click(css(".trip", showing: "Beacon Park")) }
  settle()
  tab.point_at(canvas(), park_marker.x, park_marker.y)
  expect minutes_shown() == park_route
  tab.set_reduced_motion(false)
  tab.press("3")
  if is_open { expect minutes_shown() == park_route } else { expect_nothing_lit(tab) }
}

type Mover = sketch | boots | undo | other_tab | arrows | zoom | wheel | fit | resize | scroll | tug

// The map is part of the way down the page in this window, which can scroll.
fn open_with_park_lit(before: fn(BrowserTab)) -> BrowserTab {
  tab = open_map(town: sample, has_motion: false)
  tab.resize(880, 800)
  before(tab)
  tab.focus(canvas())
  settle()

  // From its middle, the marker's short way to the sketch would leave it within the pointer's
  // reach.
  marker = read_map().badges[park]
  tab.point_at(canvas(), marker.x - 8.0, marker.y)
  expect minutes_shown().size <= park_route.size
  tab
}

test "a route goes out once its marker has left the pointer, whatever moved it" {
  set_time_limit(3m)
  mover = each(Mover.all)
  tab = open_with_park_lit(it => {
    if mover is :boots | :undo {
      driver.start_link(it, "Beacon Park", "Harbor")
      driver.save_boots(it)
    }

    if mover == :fit { it.press_in(canvas(), "left") }
  })

  match mover {
    :sketch => tab.press("1")
    :boots => tab.press("w")
    :undo => tab.press("ctrl+z")
    :other_tab => {
      var town = copy sample
      town.add_link(Link(park, harbor, :train, 2))
      tab.store(:local, "town", json.encode(town))
    }
    :arrows => tab.press("left")
    :zoom => tab.press("+")
    :wheel => tab.scroll_by(canvas(), 0.0, -100.0)
    :fit => tab.press("f")
    :resize => tab.resize(700, 800)
    :scroll => tab.focus(css("#trip-{cafe}"))
    :tug => {
      tab.pointer_down()
      tab.point_at(canvas(), 40.0, 300.0)
      expect minutes_shown().size <= park_route.size
      tab.pointer_up()
    }
  }

  expect_nothing_lit(tab)
}

test "a route stays lit while its marker is still under the pointer" {
  tab = open_with_park_lit(_ => {})
  tab.resize(878, 800)
  expect minutes_shown() == park_route
}

// Whether there's yellow just outside a marker's rim, where no link or name lies.
fn has_halo(tab: BrowserTab, id: Size) -> Bool {
  settle()
  seen = read_map()
  it = tab.color_at(canvas(), seen.badges[id].x, seen.badges[id].y - seen.badge_radius - 4.0)
  it.r > 245 and it.g > 200 and it.b < 120
}

test "with the Link tool, pointing at a place gives it a halo, and lights no route" {
  tab = open_map(has_motion: false)
  tab.click("Link")
  expect not has_halo(tab, park)
  tab.point_at(canvas(), park_marker.x, park_marker.y)
  expect has_halo(tab, park)
  expect minutes_shown() == sample.links.map(link => Text("{link.minutes}"))
  expect minutes_shown().size == 13
}
