// An islet stops shrinking once the map is small, so the water round it has to be measured in
// pixels. This moves the offshore places far enough out for the canvas that the map is fitted to.
import ../map/camera { fitted }
import ../map/chart { Chart, are_on_their_rings, moves_only_castaways }
import ../map/plane { Bounds, Point }
import ./land { islet_reach }
import ./scene { frame_within, marker_radius_at }

// In pixels, from shore to shore.
const water = 10.0

// Two islets on opposite sides of the mainland, and the water between, need about 125 pixels.
const least_frame = 140.0

// The camera has to show what's `also_in_sight` too.
pub fn framed(chart: Chart, canvas: Point, also_in_sight: Bounds? = none) -> Chart {
  claim moves_only_castaways(chart, result)
  claim if are_on_their_rings(chart.marks, chart.minute_length) {
    are_on_their_rings(result.marks, result.minute_length)
  }

  frame = frame_within(canvas)
  has_castaways = chart.marks.any((_, mark) => mark.standing == :offshore)
  if not has_castaways or min(frame.size().x, frame.size().y) < least_frame { return chart }

  // Moving them out shrinks the fitted map, and then they need more room. So each try leaves enough
  // for a map that's a little smaller than the last.
  var scale = fitted_scale(chart, frame, also_in_sight)
  loop {
    planned = 0.97 * scale
    islet = islet_reach * marker_radius_at(planned)
    moved = chart.with_water(islet / planned, water / planned)
    scale = fitted_scale(moved, frame, also_in_sight)
    if scale >= planned { return moved }
  }
}

fn fitted_scale(chart: Chart, frame: Bounds, also_in_sight: Bounds?) -> F64 {
  bounds = chart.bounds()
  fitted(bounds.joined(also_in_sight else bounds), frame).scale
}
