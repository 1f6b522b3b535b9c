// Turns what the mouse and fingers do on the canvas into clicks and drags.
import browser
import extra/gestures
import ../map/camera { on_map }
import ../map/plane { Point, point, point_at, spot_at }
import ../map/trail
import ../paint/eraser
import ../paint/scene { Scene }
import ../rules/link { PlaceId }
import ../rules/refusal { Refusal }
import ../rules/town { Place, Spot, Stroke }
import ./atlas
import ./editor
import ./hover
import ./notebook
import ./stage

// What a drag has hold of. A place is `offset` from the pointer, so that it doesn't jump. A
// brush has `passed` these spots, and had this much `ink` at the start.
type Grip =
  | nothing
  | map
  | place(Place, offset: Point)
  | rubber(PlaceId)
  | brush(ink: Int, passed: List<Spot>)
  | eraser(pointer_id: Int, at: Point)

var pointers = gestures.Pointers.new()
var grip = Grip.nothing

pub live is_down = @grip != :nothing
pub live is_tugging = @grip is :rubber(_)

pub fn press(event: PointerEvent) {
  if event.button != 0 { return }
  @pointers.press(event)

  // A second finger turns whatever the first was doing into a pinch.
  let_go()
  (scene, pixel) = (stage.scene(), point(event.x, event.y))
  @grip = if @pointers.count() == 1 { grip_at(scene, pixel, event.id) } else { :map }
  if is_inking() {
    stage.hold_still()
    follow(scene, event)
  }
}

fn is_inking() -> Bool { @grip is :brush(_, _) | :eraser(_, _) }

// The eraser follows its pointer all the way, without waiting to see if this is a drag or a tap.
fn has_eraser(event: PointerEvent) -> Bool {
  @grip is :eraser(pointer_id, _) and pointer_id == event.id
}

fn grip_at(scene: Scene, pixel: Point, pointer_id: Int) -> Grip {
  if editor.tool == :draw { return :brush(notebook.town.ink_left(), []) }
  if editor.tool == :erase { return :eraser(pointer_id, pixel) }
  place = notebook.town.place(scene.place_at(pixel) else return :map) else return :map
  match atlas.shown {
    :sketch => :place(place, point_at(place.spot) - on_map(scene.camera, pixel))
    :time => :rubber(place.id)
    // Nothing may pull a place off its ring.
    :rings => :map
  }
}

pub fn move(event: PointerEvent) {
  (scene, pixel) = (stage.scene(), point(event.x, event.y))
  hover.note_pointer(point(event.client_x, event.client_y))
  if @pointers.count() == 0 { hover.point_at_marker(scene.place_at(pixel)) }

  // There's no motion until the pointer has gone far enough for a drag.
  motion = @pointers.move(event)
  if @grip == :map { return stage.steer(motion else return) }
  if motion is not none { stage.hold_still() }
  if motion is not none or has_eraser(event) { follow(scene, event) }
}

// Brings whatever is held to the pointer. If that's refused, the drag ends as far as it has got.
fn follow(scene: Scene, event: PointerEvent) {
  pixel = point(event.x, event.y)
  hand = on_map(scene.camera, pixel)
  {
    match copy @grip {
      :nothing | :map => {}
      :rubber(id) => stage.tug(id, hand)
      :place(place, offset) =>
        notebook.preview(it => it.change_place(Place { ..place, spot: spot_at(hand + offset) }))
      :brush(ink, passed) => @grip = :brush(ink, draw(passed, spot_at(hand), ink))
      :eraser(pointer_id, last) => {
        rub(scene, [last] + merged_moves(event) + [pixel])
        @grip = :eraser(pointer_id, pixel)
      }
    }
  } catch refusal {
    editor.refuse(refusal)
    notebook.keep_preview()
    @grip = :nothing
  }
}

// Draws a stroke on to this spot, as far as the ink goes, and returns all the spots that it has.
fn draw(take passed: List<Spot>, to: Spot, ink: Int) -> List<Spot> {
  trail.extend(edit passed, to)
  spots = passed[..min(passed.size, ink)]
  if ink > 0 {
    notebook.preview(it => it.add_stroke(Stroke { brush: editor.brush, spots }))
  }

  if passed.size > ink { fail Refusal.out_of_ink }
  passed
}

fn rub(scene: Scene, path: [Point]) {
  notebook.extend_preview(it => it.erase(stroke => eraser.touches(scene, path, stroke)))
}

// The browser sends one move in each frame, and a quick rub can go there and back in that time.
// Not every browser can say where else the pointer has been.
fn merged_moves(event: PointerEvent) -> List<Point> {
  whole = browser.event_of(event.handle)?.as<browser.PointerEvent>() else return []
  moves = whole.get_coalesced_events() catch _ { return [] }
  corner = point(event.client_x - event.x, event.client_y - event.y)
  moves.map(it => point(it.client_x, it.client_y) - corner)
}

pub fn lift(event: PointerEvent) {
  is_click = @pointers.lift(event) and @grip != :nothing and not is_inking()
  if has_eraser(event) { follow(stage.scene(), event) }
  if is_click { click(stage.scene(), point(event.x, event.y)) }
  finish()
}

fn click(scene: Scene, pixel: Point) {
  // The map may be about to move from under the pointer.
  hover.point_at_marker(none)
  if scene.place_at(pixel) is some(id) { return editor.click_place(id) }
  if editor.tool != :place and stage.owner_under(scene, pixel) is some(owner) {
    return match owner {
      :link(at) => editor.open_link(at)
      :line(at, _) => editor.open_line(at)
    }
  }

  editor.click_ground(spot_at(on_map(scene.camera, pixel)))
}

pub fn cancel(event: PointerEvent) {
  @pointers.cancel(event)
  let_go()
}

pub fn turn_wheel(event: PointerEvent) {
  event.prevent_default()
  if @grip == :nothing { stage.steer(gestures.wheel(event, always_zooms: true)) }
}

fn finish() {
  notebook.keep_preview()
  let_go()
}

// Ends a drag, and throws away whatever it hasn't kept.
pub fn let_go() {
  @grip = :nothing
  notebook.drop_preview()
  stage.let_go()
}

task let_go_if_interrupted {
  restart on notebook.swaps, editor.tool, atlas.shown

  let_go()
}
