// Turns what the mouse and fingers do on the canvas into clicks and drags.
import extra/gestures
import ../map/plane { Point, point }
import ./atlas
import ./stage

var pointers = gestures.Pointers.new()

fn pixel_of(event: PointerEvent) -> Point { point(event.x, event.y) }

pub fn press(event: PointerEvent) {
  if event.button != 0 { return }
  @pointers.press(event)
}

pub fn move(event: PointerEvent) {
  if @pointers.count() == 0 { atlas.point_at(stage.scene().place_at(pixel_of(event))) }
  motion = @pointers.move(event) else return
  stage.steer(motion)
}

pub fn lift(event: PointerEvent) {
  if @pointers.lift(event) { click(pixel_of(event)) }
}

pub fn cancel(event: PointerEvent) { @pointers.cancel(event) }

pub fn turn_wheel(event: PointerEvent) {
  event.prevent_default()
  stage.steer(gestures.wheel(event, always_zooms: true))
}

fn click(pixel: Point) {
  if stage.scene().place_at(pixel) is some(id) { atlas.toggle_rings(id) }
}
