import json
import test_tabs { BrowserTab }
import ../map/camera { on_map }
import ../map/plane { Point, heading, point, spot_at }
import ../rules/sample { sample }
import ../rules/town { Brush, Spot, Stroke, Town }
import ../testing/driver { canvas, click_at, from_window, open_map, saved, settle, usual_canvas }
import ../testing/landmarks { home }
import ../testing/scenes { resting_scene }

with test_tabs

// Presses at the first pixel, goes straight to each of the others, and lets go. Returns whether
// that took the map's one stroke, and if it did, brings that back by one Undo.
fn rubs_out(tab: BrowserTab, path: [Point]) -> Bool {
  before = saved(tab)
  for at, it in path {
    tab.point_at(canvas(), it.x, it.y)
    if at == 0 { tab.pointer_down() }
  }

  tab.pointer_up()
  if saved(tab) == before { return false }
  expect saved(tab).strokes == []
  tab.click("Undo")
  expect saved(tab) == before
  true
}

fn in_window(path: [(F64, F64)]) -> List<Point> { path.map(((x, y)) => from_window(x, y)) }

fn open_with_dab(brush: Str) -> BrowserTab {
  tab = open_map(has_motion: false)
  tab.resize(1280, 800)
  for button in ["Map your own", "Draw", brush] { tab.click(button) }
  settle()
  click_at(tab, from_window(800.0, 400.0))
  tab.click("Erase")
  settle()
  tab
}

test "a tree goes whether it's rubbed or crossed, from either side, and stays if it's missed" {
  tab = open_with_dab("Woods")
  expect rubs_out(tab, in_window([(852.0, 400.0), (804.0, 400.0), (852.0, 400.0), (804.0, 400.0)]))
  expect rubs_out(tab, in_window([(827.0, 400.0), (803.0, 400.0)]))
  expect rubs_out(tab, in_window([(804.0, 400.0), (852.0, 400.0)]))
  expect not rubs_out(tab, in_window([(880.0, 360.0), (880.0, 440.0)]))
}

test "a hill goes if its right slope is crossed, and stays if it's missed" {
  tab = open_with_dab("Hills")
  expect rubs_out(tab, in_window([(827.0, 360.0), (827.0, 440.0)]))
  expect not rubs_out(tab, in_window([(880.0, 360.0), (880.0, 440.0)]))
}

// Each kind of house, tree and hill, and ribbons that are bent and wide. Each is drawn round
// (0, 0). A stroke's second dab has its second picture, so there the first is out of the way.
fn scenery() -> List<(Brush, List<Point>)> {
  var found = List<(Brush, List<Point>)>()
  for brush in [Brush.houses, Brush.woods, Brush.hills] {
    found.push((brush, [point(-13.0, 0.0)]))
    found.push((brush, [point(-200.0, -90.0), point(10.0, -9.0)]))
  }

  found.push((:lane, [point(-26.0, -14.0), point(28.0, -14.0), point(-10.0, 16.0)]))
  found.push((:river, List.filled_by(24, at => heading(0.5 * F64(at)) * 8.0)))
  found
}

// The eraser is tried against the pixels that a stroke really changes, on a grid this fine.
const grid_step = 3.5

test "the eraser takes any scenery whose ink it meets, and no other, from any side and at any zoom" {
  set_time_limit(4m)
  (zoom, turn) = each((0.5, 300.0), (1.0, 0.0), (12.0, -300.0))
  tab = open_map(town: Town(), has_motion: false)
  tab.resize(1280, 800)
  tab.click("Erase")
  settle()

  // The wheel zooms about the middle of the canvas, as far as it can go.
  for _ in 0..8 { tab.scroll_by(canvas(), 0.0, turn) }
  settle()
  (middle, fitted) = (usual_canvas / 2.0, resting_scene(Town(), :sketch, usual_canvas).camera)
  step = grid_step * fitted.scale * zoom
  grid = List.filled_by(15 * 13, at => middle + point(F64(at % 15 - 7), F64(at / 15 - 6)) * step)
  bare = grid.map(it => (it, driver.color(tab, it)))
  for (brush, points) in scenery() {
    var town = Town()
    spots = points.map(it => spot_at(on_map(fitted, middle) + it))
    town.add_stroke(Stroke { brush, spots })
    tab.store(:local, "town", json.encode(town))
    settle()
    ink = bare.filter(((at, color)) => driver.color(tab, at) != color).map(it => it.0)
    for side in List.filled_by(6, at => heading(F64(60 * at + 10 * Int(brush)).to_radians())) {
      edge = ink.max_by(it => it.dot(side)) else panic("nothing was drawn")
      (clear, along) = (edge + side * (2.0 * step + 20.0), side.perpendicular() * 40.0)
      expect (brush, side, rubs_out(tab, [clear - along, clear + along])) == (brush, side, false)
      expect (brush, side, rubs_out(tab, [clear, edge])) == (brush, side, true)
    }

    // A flick goes right across between two events, and a click goes nowhere.
    inside = ink[ink.size / 2]
    expect rubs_out(tab, [point(10.0, inside.y), point(918.0, inside.y)])
    expect rubs_out(tab, [inside])
  }
}

test "on a sheet that hasn't sprung back yet, scenery is erased where it shows" {
  stretched = resting_scene(sample, :time(home), usual_canvas)
  tree = Stroke { brush: :woods, spots: [Spot { x: 37, y: 210 }] }
  grans = point(50.0, 210.0)
  expect touches(stretched, [stretched.project(grans)], tree)
  expect not touches(stretched, [camera.on_screen(stretched.camera, grans)], tree)
}

test "an eraser that's far beyond the sheet's edge leaves the scenery at that edge" {
  scene = resting_scene(sample, :sketch, usual_canvas)
  tree = Stroke { brush: :woods, spots: [Spot { x: 3000, y: 0 }] }
  expect touches(scene, [scene.project(point(3013.0, 0.0))], tree)
  expect not touches(scene, [scene.project(point(3200.0, 0.0))], tree)
}
