// Turns what the mouse and fingers do on the canvas into clicks and drags.
import extra/gestures
import ../map/camera { on_map }
import ../map/plane { Point, point, spot_at }
import ../paint/ways { link_at }
import ./atlas
import ./editor
import ./stage

var pointers = gestures.Pointers.new()

fn pixel_of(event: PointerEvent) -> Point { point(event.x, event.y) }

pub fn press(event: PointerEvent) {
  if event.button != 0 { return }
  @pointers.press(event)
}

pub fn move(event: PointerEvent) {
  if @pointers.count() == 0 { atlas.point_at(stage.scene().place_at(pixel_of(event))) }
  motion = @pointers.move(event) else return
  stage.steer(motion)
}

pub fn lift(event: PointerEvent) {
  if @pointers.lift(event) { click(pixel_of(event)) }
}

pub fn cancel(event: PointerEvent) { @pointers.cancel(event) }

pub fn turn_wheel(event: PointerEvent) {
  event.prevent_default()
  stage.steer(gestures.wheel(event, always_zooms: true))
}

fn click(pixel: Point) {
  scene = stage.scene()
  if scene.place_at(pixel) is some(id) { return editor.click_place(id) }
  if editor.tool != :place and link_at(scene, pixel) is some(at) { return editor.open_link(at) }
  editor.click_ground(spot_at(on_map(scene.camera, pixel)))
}
