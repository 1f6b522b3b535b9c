// Steps and questions that the page tests share.
import json
import test_tabs { BrowserTab, css, open_blank_tab, role, wait }
import ../map/camera { on_screen }
import ../map/chart { Lens }
import ../map/plane { Point, point }
import ../paint/scene { Scene }
import ../rules/link { PlaceId }
import ../rules/sample { sample }
import ../rules/town { Town }
import ./scenes { resting_scene }

// The usual window is 1280 by 800, and its canvas has all of that but the sidebar.
pub const sidebar_width = 352.0
pub const usual_canvas = point(1280.0 - sidebar_width, 800.0)

// The pixel of the canvas that's at this pixel of such a window.
pub fn from_window(x: F64, y: F64) -> Point { point(x - sidebar_width, y) }

pub fn canvas() -> Text { css("canvas") }

// The browser has saved `town`, or else `saved_text`. With neither, it's a first visit.
pub fn open_map(
  town: Town? = none,
  saved_text: Text? = none,
  has_motion: Bool = true,
  has_touch: Bool = false,
  window: (Int, Int) = (1280, 800),
  pixel_ratio: F64 = 1.0,
) -> BrowserTab {
  tab = open_blank_tab()
  if has_touch { tab.add_touch_screen() }
  if not has_motion { tab.set_reduced_motion(true) }
  tab.resize(window.0, window.1, pixel_ratio: pixel_ratio)
  if saved_text is some(text) { tab.store(:local, "town", text) }
  if town is some(it) { tab.store(:local, "town", json.encode(it)) }
  tab.set_frame_rate(4)
  tab.visit("/")
  settle()
  tab
}

fn canvas_size(tab: BrowserTab) -> Point {
  box = tab.bounding_box(canvas())
  point(box.width, box.height).map(it => it.round())
}

pub fn settle() { wait(4s) }

// What this tab should show once its map is fitted and at rest.
pub fn scene_in(tab: BrowserTab, lens: Lens, town: Town = sample) -> Scene {
  resting_scene(town, lens, canvas_size(tab))
}

// The pixel at which a point of a scene's chart shows.
pub fn pixel(scene: Scene, at: Point) -> Point { on_screen(scene.camera, at) }

// Where each place's marker should be, in the town's order.
pub fn markers(tab: BrowserTab, lens: Lens, town: Town = sample) -> List<Point> {
  scene = scene_in(tab, lens, town: town)
  town.places.map(place => pixel(scene, scene.chart.marks[place.id].at))
}

pub fn color(tab: BrowserTab, at: Point) -> Text {
  it = tab.color_at(canvas(), at.x, at.y)
  "#{it.r.hex(2)}{it.g.hex(2)}{it.b.hex(2)}"
}

// Whether a badge of this color is painted here. It looks between the symbol and the rim.
pub fn has_badge(tab: BrowserTab, at: Point, fill: Str = "#fffaec") -> Bool {
  [-12.5, 12.5].all(across => color(tab, at + point(across, 3.0)) == fill)
}

// From a tag's middle to where its own color shows, between its minutes and its edge.
const above_minutes = point(0.0, -6.5)

pub fn tag_color(tab: BrowserTab, middle: Point) -> Text { color(tab, middle + above_minutes) }

// Where the minutes are written on the first link between two markers, the earlier place's first.
pub fn tag_between(from: Point, to: Point) -> Point {
  from.mix(to, 0.5) + (from - to).perpendicular() * 0.08
}

pub fn click_at(tab: BrowserTab, at: Point) {
  tab.point_at(canvas(), at.x, at.y)
  tab.pointer_down()
  tab.pointer_up()
}

// Leaves the button down.
pub fn drag(tab: BrowserTab, from: Point, to: Point) {
  tab.point_at(canvas(), from.x, from.y)
  tab.pointer_down()
  tab.point_at(canvas(), to.x, to.y)
}

pub fn trips(tab: BrowserTab) -> List<Text> { tab.texts(css(".trip")) }

pub fn add_place(tab: BrowserTab, at: Point, name: Str) {
  tab.click("Place")
  settle()
  click_at(tab, at)
  tab.type("Name", name)
  tab.click("Save")
}

// Adds a place without touching the map.
pub fn add_listed_place(tab: BrowserTab, name: Str) {
  tab.click(role(:tab, "Places"))
  tab.click("Add a place")
  tab.type("Name", name)
  tab.click("Save")
}

pub fn save_link(tab: BrowserTab, mode: Str, minutes: Str) {
  tab.click(css("dialog button", text: mode))
  tab.type("Minutes", minutes)
  tab.click("Save")
}

// Shows the sample's sketch, where nothing moves, and returns where each of its places is.
pub fn show_sketch(tab: BrowserTab) -> List<Point> {
  tab.click("Sketch")
  settle()
  markers(tab, :sketch)
}

// Clicks two of the sample's places with the Link tool or the Boots tool.
pub fn pick_ends(tab: BrowserTab, tool: Str, from: PlaceId, to: PlaceId) {
  at = show_sketch(tab)
  tab.click(tool)
  click_at(tab, at[from])
  click_at(tab, at[to])
}

pub fn saved(tab: BrowserTab) -> Town {
  json.try_decode<Town>(tab.stored(:local, "town") else "") else panic("no town is saved")
}

// `ends` is the link's row in the table, as in "Home – Market".
pub fn remove_link(tab: BrowserTab, ends: Str) {
  tab.click(role(:tab, "Links"))
  tab.click(ends)
  tab.click("Remove")
  tab.click(role(:tab, "Journeys"))
}

// Leaves the form open, with its two places chosen.
pub fn start_link(tab: BrowserTab, from: Str, to: Str) {
  tab.click(role(:tab, "Links"))
  tab.click("Add a link")
  tab.type(role(:field, "Between"), from)
  tab.type("And", to)
}

pub fn save_boots(tab: BrowserTab) {
  tab.click(css("dialog button", text: "Boots"))
  tab.click("Save")
}

// The field for the minutes from the stop with this number to the next.
pub fn hop_field(from: Int) -> Text { "Minutes from stop {from} to stop {from + 1}" }

// Fills in the line's form that's open, whatever stops it had, and doesn't save it.
pub fn fill_in_line(tab: BrowserTab, name: Str, waiting: Str, stops: [Str], hops: [Str]) {
  tab.type("Name", name)
  tab.type("Wait (min)", waiting)
  while tab.count(css(".stop")) > stops.size { tab.click("Remove stop 1") }
  while tab.count(css(".stop")) < stops.size { tab.click("Insert a stop at the end") }
  for at, stop in stops { tab.type("Stop {at + 1}", stop) }
  for at, minutes in hops { tab.type(hop_field(at + 1), minutes) }
}

// Opens the journey to a place, reads its legs, and closes it again.
pub fn legs_to(tab: BrowserTab, name: Str) -> List<Text> {
  row = css("button.trip", showing: name)
  tab.click(row)
  legs = tab.texts(css(".legs li"))
  tab.click(row)
  legs
}

pub fn expect_trips(tab: BrowserTab, rows: [Str]) {
  tab.click(role(:tab, "Journeys"))
  listed = trips(tab)
  expect rows.filter(row => not listed.has(row)) == []
}

pub fn switch_line(tab: BrowserTab, name: Str) {
  tab.click(role(:tab, "Lines"))
  tab.click("{name} is running")
  tab.click(role(:tab, "Journeys"))
}
