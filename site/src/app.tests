import test_tabs
import ./driver { color, has_badge, marker, open_map, pixel, settle }
import ./map/chart { chart_of }
import ./map/plane { point }
import ./map/rubber { warp }
import ./rules/sample { sample }

with test_tabs

const office = 6

test "the page opens stretched by time, and can go back to the sketch" {
  tab = open_map()
  drawn = marker(tab, chart_of(sample, :sketch), office)
  timed = marker(tab, chart_of(sample, :time), office)
  expect has_badge(tab, timed) and not has_badge(tab, drawn)
  tab.click("Sketch")
  settle()
  expect has_badge(tab, drawn) and not has_badge(tab, timed)
}

test "the river moves with the sheet" {
  tab = open_map()
  (timed, bend) = (chart_of(sample, :time), point(-7.5, -100.0))
  moved = warp(timed.marks.map((_, mark) => mark.pin), bend)
  expect color(tab, pixel(tab, timed, moved)) == "#bcdcd9"
  expect color(tab, pixel(tab, timed, bend)) != "#bcdcd9"
}

test "each link is drawn between its own places, in its mode's color" {
  tab = open_map()
  timed = chart_of(sample, :time)
  for (from, to, expected) in [(0, 1, "#4f6b2f"), (0, 3, "#b3590a"), (2, 5, "#27466e")] {
    tag = driver.tag_between(marker(tab, timed, from), marker(tab, timed, to))
    expect color(tab, tag - point(0.0, 6.5)) == expected
  }
}
