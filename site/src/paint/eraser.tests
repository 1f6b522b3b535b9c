import test_tabs { BrowserTab }
import ../driver { canvas, click_at, open_map, saved, settle }
import ../map/plane { Point, point }

with test_tabs

// Presses at the first pixel, goes straight to each of the others, and lets go. Returns whether
// that took the map's one stroke, and if it did, brings that back by one Undo.
fn rubs_out(tab: BrowserTab, path: [Point]) -> Bool {
  before = saved(tab)
  for at, it in path {
    tab.point_at(canvas(), it.x, it.y)
    if at == 0 { tab.pointer_down() }
  }

  tab.pointer_up()
  if saved(tab) == before { return false }
  expect saved(tab).strokes == []
  tab.click("Undo")
  expect saved(tab) == before
  true
}

fn in_window(path: [(F64, F64)]) -> List<Point> { path.map(((x, y)) => point(x - 352.0, y)) }

fn open_with_dab(brush: Str) -> BrowserTab {
  tab = open_map(has_motion: false)
  tab.resize(1280, 800)
  for button in ["Map your own", "Draw", brush] { tab.click(button) }
  settle()
  click_at(tab, in_window([(800.0, 400.0)])[0])
  tab.click("Erase")
  settle()
  tab
}

test "a tree goes whether it's rubbed or crossed, from either side, and stays if it's missed" {
  tab = open_with_dab("Woods")
  expect rubs_out(tab, in_window([(852.0, 400.0), (804.0, 400.0), (852.0, 400.0), (804.0, 400.0)]))
  expect rubs_out(tab, in_window([(827.0, 400.0), (803.0, 400.0)]))
  expect rubs_out(tab, in_window([(804.0, 400.0), (852.0, 400.0)]))
  expect not rubs_out(tab, in_window([(880.0, 360.0), (880.0, 440.0)]))
}

test "a hill goes if its right slope is crossed, and stays if it's missed" {
  tab = open_with_dab("Hills")
  expect rubs_out(tab, in_window([(827.0, 360.0), (827.0, 440.0)]))
  expect not rubs_out(tab, in_window([(880.0, 360.0), (880.0, 440.0)]))
}
