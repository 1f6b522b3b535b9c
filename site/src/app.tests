import test_tabs
import ./driver { has_badge, marker, open_map, settle }
import ./map/chart { chart_of }
import ./rules/sample { sample }

with test_tabs

const office = 6

test "the page opens stretched by time, and can go back to the sketch" {
  tab = open_map()
  drawn = marker(tab, chart_of(sample, :sketch), office)
  timed = marker(tab, chart_of(sample, :time), office)
  expect has_badge(tab, timed) and not has_badge(tab, drawn)
  tab.click("Sketch")
  settle()
  expect has_badge(tab, drawn) and not has_badge(tab, timed)
}
