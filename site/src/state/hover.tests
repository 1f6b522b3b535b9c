// What becomes of a lit route when the map moves under a pointer that's at rest.
import test_tabs { BrowserTab, css }
import ../driver { canvas, open_map, settle }
import ../paint/easel { Easel, FakeEasel, read_map }

with test_tabs, Easel = FakeEasel {}

const park_route: List<Text> = ["8", "7", "12"]

// A link that's faint has no minutes.
fn minutes_shown() -> List<Text> {
  settle()
  read_map().tags.map(tag => tag.text)
}

// The map has to be just as it is with the pointer somewhere else.
fn expect_nothing_lit(tab: BrowserTab) {
  shown = minutes_shown()
  tab.hover(css("h1"))
  expect shown == minutes_shown() and shown.size > park_route.size
}

test "Beacon Park's route goes out when the rings take its marker away, unless it's open" {
  set_time_limit(2m)
  (tab, is_open) = (open_map(has_motion: false), each(false, true))
  tab.resize(1280, 800)
  if is_open { tab.click(css(".trip", showing: "Beacon Park")) }
  settle()
  tab.point_at(canvas(), 632.0 - 352.0, 169.0)
  expect minutes_shown() == park_route
  tab.set_reduced_motion(false)
  tab.press("3")
  if is_open { expect minutes_shown() == park_route } else { expect_nothing_lit(tab) }
}
