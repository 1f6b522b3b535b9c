// Which part of the map is on the screen.
import extra/gestures
import ./plane { Bounds, Point, distance, point }

pub type Camera = gestures.Placement

pub fn on_screen(camera: Camera, at: Point) -> Point {
  point(camera.x + at.x * camera.scale, camera.y + at.y * camera.scale)
}

pub fn on_map(camera: Camera, pixel: Point) -> Point {
  (x, y) = camera.point_under(pixel.x, pixel.y)
  point(x, y)
}

// The part of the canvas that's clear of the controls, which are taller on a narrow screen.
pub fn frame_within(canvas: Point) -> Bounds {
  Bounds {
    low: point(12.0, 56.0),
    high: canvas - point(12.0, if canvas.x < 700.0 { 118.0 } else { 96.0 }),
  }
}

// In pixels. A marker shrinks with the map only so far.
pub fn marker_radius_at(scale: F64) -> F64 { (30.0 * scale).clamp(11.0, 17.0) }

// Shows all of `subject`, in the middle of a `frame` of pixels.
pub fn fitted(subject: Bounds, frame: Bounds) -> Camera {
  ratios = frame.size().max(point(40.0, 40.0)).over(subject.size())
  scale = min(ratios.x, ratios.y)
  origin = frame.middle() - subject.middle() * scale
  Camera { x: origin.x, y: origin.y, scale }
}

// Glides toward the goal, and lands on it once the difference can't be seen.
pub fn eased(camera: Camera, goal: Camera, seconds: F64) -> Camera {
  share = 1.0 - (-6.0 * seconds).exp()
  origin = point(camera.x, camera.y).mix(point(goal.x, goal.y), share)
  scale = camera.scale + (goal.scale - camera.scale) * share
  has_landed =
    distance(origin, point(goal.x, goal.y)) < 0.2 and (scale / goal.scale).is_near(1.0, 0.0005)
  if has_landed { goal } else { Camera { x: origin.x, y: origin.y, scale } }
}
