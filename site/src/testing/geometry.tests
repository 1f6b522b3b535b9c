// Plain geometry to check the map's by. It shares no code with map/outline.stet, on purpose.
import ../map/plane { Point, distance }

// Counts how often a line going east from the point crosses the outline.
pub fn is_inside(outline: [Point], at: Point) -> Bool {
  var crossings = 0
  for index, a in outline {
    b = outline[(index + 1) % outline.size]
    if (a.y > at.y) != (b.y > at.y) and at.x < a.x + (at.y - a.y) / (b.y - a.y) * (b.x - a.x) {
      crossings += 1
    }
  }

  crossings % 2 == 1
}

pub fn gap_to_side(at: Point, from: Point, to: Point) -> F64 {
  if (at - from).dot(to - from) <= 0.0 { return distance(at, from) }
  if (at - to).dot(from - to) <= 0.0 { return distance(at, to) }
  (at - from).cross(to - from).abs() / distance(from, to)
}
