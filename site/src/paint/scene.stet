// All that's needed to paint one frame, or to say what's under the pointer in it.
import ../map/camera { Camera, marker_radius_at, on_screen }
import ../map/chart { Chart }
import ../map/plane { Bounds, Point, distance, point }
import ../map/radius { is_at_radius, is_in_range, is_on_sheet, kept_on_screen }
import ../map/rings { longest_journey }
import ../map/rubber { Pin, warp }
import ../rules/leg { Leg }
import ../rules/link { PlaceId }
import ../rules/town { Town }

pub data Scene {
  town: Town,
  chart: Chart,
  wears_boots: Bool,
  // Where the coast would be without the boots. It's empty unless they've moved it.
  coast_without_boots: List<Point>,
  lit_route: List<Leg>,
  // The places whose markers have a yellow halo.
  haloed: List<PlaceId>,
  // The start's name gets first choice of room, but these show even if there's none.
  start: PlaceId?,
  always_named: List<PlaceId>,
  size: Point,
  // The buttons and the hint, which lie over the canvas.
  controls: List<Bounds>,
  camera: Camera,
  // These two say where things have got to, on their way to where the chart has them.
  pins: List<Pin>,
  markers: Map<PlaceId, Point>,
}

// The pixel at which a point of the sketch shows.
pub fn Scene.project(self, drawn_at: Point) -> Point { on_screen(@camera, warp(@pins, drawn_at)) }

pub fn Scene.marker(self, id: PlaceId) -> Point { on_screen(@camera, @markers[id]) }

pub fn Scene.marker_radius(self) -> F64 { marker_radius_at(@camera.scale) }

// The room that the places' badges take up.
pub fn Scene.badges(self) -> List<Bounds> {
  @chart.marks.map((id, _) => Bounds.around(@marker(id), point(2.0, 2.0) * @marker_radius()))
}

pub fn Scene.pixels_for(self, minutes: Int) -> F64 {
  F64(minutes) * @chart.minute_length * @camera.scale
}

// Panning and zooming treat the markers and the rings alike. A marker that's at its radius on the
// sheet is on that ring on the screen, to within a thousandth of a minute.
pub proof fn markers_stay_on_rings(scene: Scene, center: PlaceId, id: PlaceId, minutes: Int) {
  require scene.markers.has(center) and scene.markers.has(id) and 1 <= minutes <= longest_journey

  spec length = scene.chart.minute_length
  spec minute_pixels = length * scene.camera.scale

  require is_on_sheet(scene.markers[center]) and is_in_range(scene.camera, length)
  require is_at_radius(scene.markers[id], scene.markers[center], F64(minutes), length, 1e-6)

  claim is_at_radius(scene.marker(id), scene.marker(center), F64(minutes), minute_pixels, 1e-3)
  claim (scene.pixels_for(minutes) / minute_pixels - F64(minutes)).abs() <= 1e-9

  kept_on_screen(scene.markers[id], scene.markers[center], F64(minutes), length, scene.camera)
}

// How far a pixel is from the nearest marker.
pub fn Scene.clearance(self, pixel: Point) -> F64 {
  @markers.keys().map(id => distance(@marker(id), pixel)).min() else F64.infinity()
}

// The nearest place, if the pixel is on its marker or just beside it.
pub fn Scene.place_at(self, pixel: Point) -> PlaceId? {
  nearest = try @markers.keys().min_by(id => distance(@marker(id), pixel))
  if distance(@marker(nearest), pixel) <= @marker_radius() + 8.0 { nearest } else { none }
}
