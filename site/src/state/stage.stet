// Moves the picture toward the chart, and paints it. It does nothing while the map is at rest.
import browser
import extra/gestures
import ../map/camera { Camera, eased, fitted, frame_within }
import ../map/motion { Motion }
import ../map/plane { Bounds, Point, point, zero }
import ../map/rubber { Pin }
import ../paint/picture
import ../paint/scene { Scene }
import ../paint/ways { Owner }
import ../rules/link { PlaceId }
import ./atlas
import ./editor
import ./hover
import ./notebook

pub var size = zero
var motion = Motion()
var camera: Camera? = none
var last_frame: F64? = none

// Where the person has put the camera. Until they move it, it follows the chart.
pub var steered: Camera? = none

// Where the camera stays during a drag, so that the map doesn't slide under the hand.
var held: Camera? = none
var tugging: (PlaceId, Point)? = none

live chart = if @tugging is some((id, hand)) { atlas.chart.tugged(id, hand) } else { atlas.chart }
live fitted_camera = fitted(atlas.in_sight, frame_within(@size))
live camera_goal = @held else (@steered else @fitted_camera)

pub fn scene() -> Scene {
  marks = @chart.marks.values()
  Scene {
    town: notebook.town,
    chart: @chart,
    wears_boots: atlas.wears_boots,
    coast_without_boots: atlas.coast_without_boots,
    lit_route: hover.lit_route,
    haloed: hover.haloed,
    start: atlas.origin,
    always_named: hover.always_named,
    size: @size,
    controls: controls(),
    camera: @camera else @camera_goal,
    pins: marks.map(mark => Pin { from: mark.pin.from, to: @motion.pin(mark) }),
    markers: Map.of(marks, mark => (mark.place.id, @motion.marker(mark))),
  }
}

// Where the canvas is in the window.
pub fn corner() -> Point {
  box = document.element("canvas#map").get_bounding_client_rect()
  point(box.x, box.y)
}

fn controls() -> List<Bounds> {
  map = corner()
  document.query_selector_all(".over > *").map(it => {
    box = it.get_bounding_client_rect()
    low = point(box.x, box.y) - map
    Bounds { low, high: low + point(box.width, box.height) }
  })
}

pub fn owner_under(shown: Scene, pixel: Point) -> Owner? {
  picture.owner_under(document.element("canvas#map"), shown, pixel)
}

pub fn steer(gesture: gestures.Motion) {
  var moved = @camera else return
  whole = @fitted_camera.scale
  moved.follow(gesture, min_scale: min(whole / 2.0, moved.scale), max_scale: max(whole * 12.0, 2.0))
  @camera = moved
  @steered = moved
}

pub fn refit() { @steered = none }

pub fn hold_still() { @held = @camera }

pub fn tug(id: PlaceId, hand: Point) { @tugging = (id, hand) }

pub fn let_go() {
  @held = none
  @tugging = none
}

pub fn measure(canvas: HTMLCanvasElement) {
  ResizeObserver(_ => @size = point(F64(canvas.client_width), F64(canvas.client_height)))
    .observe(canvas)
}

task animate {
  run while @size != zero
  restart on notebook.town,
    @chart,
    atlas.wears_boots,
    hover.lit_route,
    hover.haloed,
    @size,
    @camera_goal,
    atlas.origin,
    hover.always_named,
    editor.tool

  loop {
    advance(await Window.next_frame())
    hover.check_marker()
    picture.paint(document.element("canvas#map"), scene())
    if @motion.is_at_rest(@chart) and @camera == @camera_goal { break }
  }

  @last_frame = none
}

fn advance(now: F64) {
  // A hidden tab gets no frames, so a long gap counts as a short one.
  seconds = min(now - (@last_frame else now), 250.0) / 1000.0
  @last_frame = now
  if Window.matches_media("(prefers-reduced-motion: reduce)") {
    @motion.finish(@chart)
    @camera = @camera_goal
  } else {
    @motion.advance(@chart, seconds)
    @camera = eased(@camera else @camera_goal, @camera_goal, seconds)
  }
}
