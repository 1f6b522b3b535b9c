import test_tabs { BoundingBox, BrowserTab, css }
import ../rules/sample { sample }
import ../rules/town { Town }
import ../testing/driver {
  canvas, click_at, color, drag, has_badge, markers, open_map, pixel, saved, scene_in, settle,
  show_sketch, trips,
}
import ../testing/landmarks { east, home, market, west }

with test_tabs

const shift = point(20.0, -150.0)

test "dragging a place on the sketch moves it in one step, and changes no time" {
  tab = open_map()
  (start, before) = (show_sketch(tab)[market], trips(tab))
  drag(tab, start, start + shift / 2.0)
  tab.point_at(canvas(), start.x + shift.x, start.y + shift.y)
  tab.pointer_up()
  settle()
  expect has_badge(tab, start + shift) and trips(tab) == before
  tab.click("Undo")
  settle()
  expect has_badge(tab, start) and tab.is_disabled("Undo")
}

test "a drag that's interrupted puts the place back" {
  tab = open_map()
  start = show_sketch(tab)[market]
  tab.finger_down(canvas(), start.x, start.y)
  tab.finger_move(canvas(), start.x + shift.x, start.y + shift.y)
  settle()
  expect has_badge(tab, start + shift)
  if each(true, false) {
    tab.cancel_touch()
  } else {
    tab.finger_down(canvas(), 100.0, 300.0, finger: 2)
    tab.finger_up(finger: 2)
    tab.finger_up()
  }

  settle()
  expect has_badge(tab, start) and tab.is_disabled("Undo")
}

test "a stretched map can be tugged, and springs back" {
  tab = open_map()
  start = markers(tab, :time(home))[market]
  drag(tab, start, start + point(0.0, 130.0))
  settle()
  expect has_badge(tab, start + point(0.0, 130.0))
  tab.pointer_up()
  settle()
  expect has_badge(tab, start) and tab.is_disabled("Undo")
}

test "a place can't be dragged off its ring, since the center comes too" {
  tab = open_map()
  tab.click("Rings")
  settle()
  at = markers(tab, :rings(home))
  drag(tab, at[market], at[market] + shift)
  settle()
  expect has_badge(tab, at[market] + shift) and has_badge(tab, at[home] + shift, fill: "#b5382c")
}

const water = "#bcdcd9"
const spring = point(400.0, 460.0)
const mouth = point(590.0, 420.0)

test "a river can be drawn, and rubbed out by crossing it quickly" {
  tab = open_map()
  tab.click("Draw")
  tab.click("River")
  settle()
  downstream = spring.mix(mouth, 0.5)
  expect color(tab, downstream) != water
  drag(tab, spring, mouth)
  tab.pointer_up()
  settle()
  expect color(tab, downstream) == water
  tab.click("Erase")
  drag(tab, point(490.0, 380.0), point(480.0, 520.0))
  tab.pointer_up()
  settle()
  expect color(tab, downstream) != water
}

test "a click plants one tree, even on a place, and another rubs out just that" {
  tab = open_map()
  at = show_sketch(tab)[market]
  tab.click("Draw")
  tab.click("Woods")
  click_at(tab, at)
  expect saved(tab).strokes.last()?.brush == :woods
    and saved(tab).ink_left() == sample.ink_left() - 1
  tab.click("Erase")
  click_at(tab, at)
  expect saved(tab) == sample
}

test "a click of the eraser takes a house that's 11 pixels away, and leaves one that's 13 away" {
  var town = copy sample
  spot = sample.places[market].spot
  town.add_stroke(Stroke { brush: :houses, spots: [spot] })
  tab = open_map(town: town, has_motion: false)
  tab.click("Erase")
  settle()

  // The house is 13 units east of its dab. Its eaves go 9 back, and their line a little further.
  eaves = pixel(scene_in(tab, :sketch, town: town), point_at(spot) + point(3.35, -1.0))
  click_at(tab, eaves - point(13.0, 0.0))
  expect saved(tab) == town
  click_at(tab, eaves - point(11.0, 0.0))
  expect saved(tab) == sample

  // A rub that's too short to count as a drag still goes somewhere.
  tab.click("Undo")
  drag(tab, eaves - point(13.0, 0.0), eaves - point(11.0, 0.0))
  tab.point_at(canvas(), eaves.x - 13.0, eaves.y)
  tab.pointer_up()
  expect saved(tab) == sample
}

test "the eraser keeps what it took earlier in a drag, and one Undo brings it all back" {
  var town = Town()
  for x in [-150, 0, 150, 300] {
    town.add_stroke(Stroke { brush: :woods, spots: [Spot { x, y: 0 }] })
  }

  tab = open_map(town: town, has_motion: false)
  tab.click("Erase")
  settle()
  at = [-200.0, -80.0, 200.0].map(x => pixel(scene_in(tab, :sketch, town: town), point(x, 0.0)))
  drag(tab, at[0], at[1])
  tab.point_at(canvas(), at[2].x, at[2].y)
  tab.pointer_up()
  expect saved(tab).strokes == town.strokes[3..]
  tab.click("Undo")
  expect saved(tab) == town
}

test "a stroke that runs out of ink is kept as far as it got" {
  var town = copy sample
  town.add_stroke(Stroke {
    brush: :lane,
    spots: List.filled(town.ink_left() - 3, Spot { x: 0, y: 0 }),
  })

  tab = open_map(town: town)
  tab.click("Draw")
  drag(tab, spring, mouth)
  tab.pointer_up()
  expect tab.texts(css(".toast")).size == 1 and tab.has_text(css(".toast"), "out of ink")
  expect saved(tab).ink_left() == 0
}

test "a pinch zooms about the finger that stays put" {
  tab = open_map()
  start = show_sketch(tab)[market]
  tab.finger_down(canvas(), 300.0, 300.0)
  tab.finger_down(canvas(), 400.0, 300.0, finger: 2)
  tab.finger_move(canvas(), 500.0, 300.0, finger: 2)
  settle()
  expect has_badge(tab, start * 2.0 - point(300.0, 300.0))
}

fn tap_at(tab: BrowserTab, at: Point) {
  tab.finger_down(canvas(), at.x, at.y)
  tab.finger_up()
  settle()
}

// Brings what's at one pixel to another, by dragging the ground just above it.
fn pan(tab: BrowserTab, from: Point, to: Point) {
  above = point(0.0, -35.0)
  drag(tab, from + above, to + above)
  tab.pointer_up()
  settle()
}

// The pixel of the canvas that's under the middle of a control.
fn under(tab: BrowserTab, control: BoundingBox) -> Point {
  map = tab.bounding_box(canvas())
  point(control.x + control.width / 2.0 - map.x, control.y + control.height / 2.0 - map.y)
}

test "a tap on a place opens its form, even if that puts Remove under the finger" {
  tab = open_map(town: sample, has_motion: false)
  start = show_sketch(tab)[market]
  tab.click("Place")
  click_at(tab, start)
  goal = under(tab, tab.bounding_box("Remove"))
  tab.click("Cancel")
  pan(tab, start, goal)
  tap_at(tab, goal)
  expect saved(tab).has(market) and tab.value("Name") == "Market"
}

test "a tap does just what a click does, whichever control then comes under the finger" {
  set_time_limit(3m)
  tab = open_map(town: sample, has_motion: false)
  at = show_sketch(tab)
  (tool, start) = each(("Place", at[market]), ("Explore", driver.tag_between(at[west], at[east])))
  tab.click(tool)
  click_at(tab, start)
  clicked = tab.screen()
  controls = tab.bounding_boxes(css("dialog :is(button, input, select)"))
  tab.click("Cancel")

  outside_the_form = point(700.0, 400.0)
  var target = start
  for goal in controls.map(control => under(tab, control)) + [outside_the_form] {
    pan(tab, target, goal)
    target = goal
    tap_at(tab, target)
    expect tab.screen() == clicked and tab.is_focused(css("dialog input"))
    tab.click("Cancel")
  }

  expect saved(tab) == sample
}
