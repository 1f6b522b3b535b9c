// What's pointed at, on the map or in the list of journeys, and what the map picks out for it.
import browser
import ../map/plane { Point, zero }
import ../rules/leg { Leg }
import ../rules/link { PlaceId }
import ./atlas
import ./editor
import ./pointer
import ./stage

// The places whose marker and whose row are under the pointer, whichever tool is in hand.
var on_marker: PlaceId? = none
var on_row: PlaceId? = none

// The place whose route has been lit by pointing. A row always lights it, and a marker only if the
// pointer moved there with Explore in hand.
var route_end: PlaceId? = none

// Where the pointer was last seen. It's in the window, since the canvas can move under it.
var last_seen = zero

// The marker that a click would go to.
pub live clickable = if editor.tool is :draw | :erase { none } else { @on_marker }

// The legs that are lit, the markers that have a yellow halo, and the names that always show.
pub live lit_route = legs_to(@route_end) else (legs_to(atlas.destination) else [])
pub live haloed = [editor.first_end, @route_end, @clickable].filter_map(id => id)
pub live always_named = [atlas.destination, @route_end, @on_marker].filter_map(id => id)

fn legs_to(id: PlaceId?) -> List<Leg>? { atlas.times.journey(try atlas.origin, try id)?.legs }

// With another tool in hand, the journey to a place would only be a distraction.
pub fn point_at_marker(id: PlaceId?) {
  @on_marker = id
  @route_end = if editor.tool == :explore { id } else { none }
}

pub fn point_at_row(id: PlaceId?) {
  @on_row = id
  @route_end = id
}

// A row that's removed gets no pointerleave.
pub fn forget_row(id: PlaceId) {
  if @on_row == id { point_at_row(none) }
}

pub fn note_pointer(in_window: Point) { @last_seen = in_window }

// No event says that a marker has moved from under a pointer that's at rest. One that's being
// tugged only lags behind it.
pub fn check_marker() {
  if @on_marker is none or pointer.is_tugging { return }
  if stage.scene().place_at(@last_seen - stage.corner()) != @on_marker { point_at_marker(none) }
}

// Scrolling the page moves the markers too, though nothing is painted.
task check_marker_after_scroll {
  run while @on_marker is not none

  loop {
    await Window.wait_for(["scroll"])
    check_marker()
  }
}
