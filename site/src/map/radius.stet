// Follows a place's radius through the rounding on its way to the sheet, and then to the screen.
// This is all for the proofs, and none of it runs.
import ./camera { Camera, on_screen }
import ./layout { MinuteLength }
import ./plane { Point }
import ./rings { is_on_ring }

// Whether a point is this many minutes from `middle`, where each minute is `minute_length` long. It
// compares squares, and if it's true, the distance is off by `slack` minutes at most.
pub spec fn is_at_radius(
  at: Point,
  middle: Point,
  minutes: F64,
  minute_length: F64,
  slack: F64,
) -> Bool {
  opaque
  (x, y) = ((at.x - middle.x) / minute_length, (at.y - middle.y) / minute_length)
  (x * x + y * y - minutes * minutes).abs() <= slack * minutes
}

pub spec fn is_on_sheet(at: Point) -> Bool { at.x.abs() <= 3000.0 and at.y.abs() <= 3000.0 }

// The map hasn't been panned by over a million pixels, and a minute is at least a thousandth of
// one.
pub spec fn is_in_range(camera: Camera, minute_length: F64) -> Bool {
  camera.x.abs() <= 1e6
    and camera.y.abs() <= 1e6
    and 1e-7 <= camera.scale <= 1000.0
    and minute_length * camera.scale >= 1e-3
}

// Moving a ring onto the sheet adds only a little more rounding.
pub proof fn kept_on_sheet(at: Point, middle: Point, minutes: F64, minute_length: MinuteLength) {
  require is_on_ring(at, minutes) and 1.0 <= minutes <= 40_000.0
  require is_on_sheet(middle)
  claim is_at_radius(middle + at * minute_length, middle, minutes, minute_length, 1e-6)

  prove ((middle.x + at.x * minute_length - middle.x) / minute_length - at.x).abs() <= 1e-8
  prove ((middle.y + at.y * minute_length - middle.y) / minute_length - at.y).abs() <= 1e-8
}

pub proof fn kept_on_screen(
  at: Point,
  middle: Point,
  minutes: F64,
  minute_length: MinuteLength,
  camera: Camera,
) {
  require is_at_radius(at, middle, minutes, minute_length, 1e-6) and 1.0 <= minutes <= 40_000.0
  require is_on_sheet(middle) and is_in_range(camera, minute_length)
  claim is_at_radius(
    on_screen(camera, at),
    on_screen(camera, middle),
    minutes,
    minute_length * camera.scale,
    1e-3,
  )

  before = (at - middle) / minute_length
  after = (on_screen(camera, at) - on_screen(camera, middle)) / (minute_length * camera.scale)
  sides_are_short(before.x, before.y, minutes)
  side_is_kept(at.x, middle.x, minute_length, camera.x, camera.scale)
  side_is_kept(at.y, middle.y, minute_length, camera.y, camera.scale)
  near_points_agree(before, after, minutes)
}

proof fn sides_are_short(x: F64, y: F64, minutes: F64) {
  require (x * x + y * y - minutes * minutes).abs() <= 1e-6 * minutes and 1.0 <= minutes <= 40_000.0
  claim x.abs() <= 4.0 * minutes and y.abs() <= 4.0 * minutes

  prove x.abs() <= 1e6 and y.abs() <= 1e6
  prove (x / minutes) * (x / minutes) <= 3.0 and (y / minutes) * (y / minutes) <= 3.0
  prove (x / minutes).abs() <= 2.0 and (y / minutes).abs() <= 2.0
}

proof fn side_is_kept(at: F64, middle: F64, length: MinuteLength, pan: F64, scale: F64) {
  require middle.abs() <= 3000.0 and ((at - middle) / length).abs() <= 2e5
  require pan.abs() <= 1e6 and 1e-7 <= scale <= 1000.0 and length * scale >= 1e-3

  spec pixels = (pan + at * scale) - (pan + middle * scale)
  claim (pixels / (length * scale) - (at - middle) / length).abs() <= 1e-6

  prove at.abs() <= 1e10
}

proof fn near_points_agree(a: Point, b: Point, minutes: F64) {
  require 1.0 <= minutes <= 40_000.0 and a.x.abs() <= 4.0 * minutes and a.y.abs() <= 4.0 * minutes
  require (a.x * a.x + a.y * a.y - minutes * minutes).abs() <= 1e-6 * minutes
  require (b.x - a.x).abs() <= 1e-6 and (b.y - a.y).abs() <= 1e-6
  claim (b.x * b.x + b.y * b.y - minutes * minutes).abs() <= 1e-3 * minutes
}
