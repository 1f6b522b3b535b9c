// Reads lines back from the canvas. Each hop is found by its tag, in the sketch.
import test_tabs { BrowserTab, css }
import ../map/plane { point }
import ../rules/line { Line }
import ../testing/driver { click_at, color, open_map, settle, switch_line, tag_color }
import ../testing/landmarks { gran, home, market }
import ../testing/towns { coast, number_7, sample_with }
import ./easel { Easel, FakeEasel, read_map }

with test_tabs, Easel = FakeEasel {}

const crimson = "#c8102e"
const teal = "#007a87"

fn open_sketch(lines: [Line]) -> BrowserTab {
  tab = open_map(town: sample_with(lines), has_motion: false)
  tab.click("Sketch")
  settle()
  tab
}

// The minutes on the tags that have this color.
fn tags_of(tab: BrowserTab, fill: Str) -> List<Text> {
  settle()
  read_map().tags.filter(tag => tag_color(tab, tag.at) == fill).map(tag => tag.text)
}

fn tag_at(tab: BrowserTab, fill: Str, minutes: Str) -> Point {
  read_map().tags.first_where(tag => tag.text == minutes and tag_color(tab, tag.at) == fill)?.at
    else panic("no such tag shows")
}

// Whether this color is painted near a point, at full strength.
fn is_near(tab: BrowserTab, at: Point, fill: Str) -> Bool {
  settle()
  List
    .filled_by(9, step => point(F64(step % 3 - 1), F64(step / 3 - 1)))
    .any(shift => color(tab, at + shift) == fill)
}

test "each hop has a tag in its line's color, which opens that line's form" {
  set_time_limit(2m)
  tab = open_sketch([number_7(), coast()])
  expect tags_of(tab, crimson) == ["6", "4", "7"] and tags_of(tab, teal) == ["5", "10"]
  for (fill, minutes, name) in [(crimson, "4", "No. 7"), (teal, "10", "Coast")] {
    click_at(tab, tag_at(tab, fill, minutes))
    expect tab.value("Name") == name
    tab.click("Cancel")
  }

  click_at(tab, tag_at(tab, "#b3590a", "11"))
  expect tab.value("Minutes") == "11"
}

test "a lit route has only the hops that are ridden, whichever way it goes" {
  set_time_limit(2m)
  tab = open_sketch([number_7(), coast()])
  unridden = tag_at(tab, crimson, "7")
  (from, to) = each(("Home", "Hermit's Hut"), ("Hermit's Hut", "Home"))
  tab.type("Starting from", from)
  tab.click("Sketch")
  tab.hover(css(".trip", showing: to))
  expect tags_of(tab, crimson) == ["6", "4"] and tags_of(tab, teal) == ["5", "10"]
  expect read_map().tags.size == 4 and not is_near(tab, unridden, crimson)
}

test "a route by a link doesn't light a hop that's just like it" {
  tab = open_sketch([Line("Twin", :bus, towns.crimson, 0, [home, market], [11])])
  tab.hover(css(".trip", showing: "Market"))
  expect tags_of(tab, "#b3590a") == ["11"] and read_map().tags.size == 1
}

test "a line that's off is faint, and has no tags" {
  tab = open_sketch([number_7(), coast()])
  middle = tag_at(tab, crimson, "7")
  switch_line(tab, "No. 7")
  expect tags_of(tab, crimson) == [] and tags_of(tab, teal) == ["5", "10"]
  faint = tab.color_at(driver.canvas(), middle.x, middle.y)
  expect not is_near(tab, middle, crimson) and faint.r - faint.g > 40
}

test "a pale line's minutes are written in black" {
  _ = open_sketch([Line("Circle", :train, colors.rgb(255, 238, 0), 0, [home, gran], [77])])
  expect read_map().tags.first_where(tag => tag.text == "77")?.color == "#000000"
}

test "No. 7 and the old bus link can both be seen between Home and Market, on any screen" {
  set_time_limit(3m)
  tab = open_sketch([number_7(), coast()])
  tab.resize(each(1280, 390), 800)
  for view in ["Sketch", "Time"] {
    tab.click(view)
    settle()
    (from, to) = (read_map().badges[home], read_map().badges[market])
    across = direction(from - to).perpendicular()
    seen = List.filled_by(80, step => color(tab, from.mix(to, 0.5) + across * F64(step - 60)))
    expect seen.has(crimson) and seen.has("#b3590a")
  }
}
