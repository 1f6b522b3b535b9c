// Points in the plane, with y pointing down.
import vectors { Vec2 }
import ../rules/limits { sheet_edge }
import ../rules/town { Spot }

pub type Point = Vec2<F64>

pub const zero = point(0.0, 0.0)

// Multiples of this angle never repeat, and spread evenly round a circle.
pub const golden_angle = 2.399963

pub fn point(x: F64, y: F64) -> Point { Point { x, y } }

pub fn heading(angle: F64) -> Point { point(angle.cos(), angle.sin()) }

pub fn distance(a: Point, b: Point) -> F64 { (a - b).length() }

// The same direction at a length of 1. A vector that's too short or too long to measure gives east.
pub fn direction(vector: Point) -> Point {
  claim (result.x * result.x + result.y * result.y - 1.0).abs() <= 1e-14
  claim result.x.abs() <= 2.0 and result.y.abs() <= 2.0

  east = point(1.0, 0.0)
  if not (vector.x.abs() <= 1e6 and vector.y.abs() <= 1e6) { return east }
  length = (vector.x * vector.x + vector.y * vector.y).sqrt()
  if length < 1e-6 { east } else { point(vector.x / length, vector.y / length) }
}

pub fn average(points: [Point]) -> Point {
  var total = zero
  for it in points { total += it }
  total / F64(max(points.size, 1))
}

pub fn point_at(spot: Spot) -> Point { point(F64(spot.x), F64(spot.y)) }

// The nearest spot that's on the sheet.
pub fn spot_at(at: Point) -> Spot {
  Spot {
    x: at.x.round().to_int_clamped(-sheet_edge, sheet_edge),
    y: at.y.round().to_int_clamped(-sheet_edge, sheet_edge),
  }
}

pub data Disc { center: Point, radius: F64 }

// How far a ray has to go to leave all of these discs behind. `toward` has a length of 1.
pub fn distance_past(discs: [Disc], start: Point, toward: Point) -> F64 {
  var farthest = 0.0
  for disc in discs {
    offset = disc.center - start
    miss = offset.cross(toward)
    if miss.abs() < disc.radius {
      half_chord = (disc.radius * disc.radius - miss * miss).sqrt()
      farthest = max(farthest, offset.dot(toward) + half_chord)
    }
  }

  farthest
}

pub data Bounds { low: Point, high: Point }

pub fn Bounds.of(points: [Point]) -> Bounds {
  first = points.first() else zero
  var bounds = Bounds { low: first, high: first }
  for it in points { bounds = bounds.joined(Bounds { low: it, high: it }) }
  bounds
}

pub fn Bounds.joined(self, other: Bounds) -> Bounds {
  Bounds { low: @low.min(other.low), high: @high.max(other.high) }
}

pub fn Bounds.size(self) -> Point { @high - @low }
pub fn Bounds.area(self) -> F64 { @size().x * @size().y }
pub fn Bounds.middle(self) -> Point { @low.mix(@high, 0.5) }

pub fn Bounds.around(middle: Point, size: Point) -> Bounds {
  Bounds { low: middle - size / 2.0, high: middle + size / 2.0 }
}

// The area that the two share.
pub fn Bounds.overlap(self, other: Bounds) -> F64 {
  shared = (@high.min(other.high) - @low.max(other.low)).max(zero)
  shared.x * shared.y
}

spec fn is_within(at: Point, bounds: Bounds) -> Bool {
  bounds.low.x < at.x < bounds.high.x and bounds.low.y < at.y < bounds.high.y
}

pub fn Bounds.is_clear_of(self, other: Bounds) -> Bool {
  claim every at: Point {
    not (result and is_within(at, self) and is_within(at, other))
  }

  @high.x <= other.low.x
    or other.high.x <= @low.x
    or @high.y <= other.low.y
    or other.high.y <= @low.y
}

pub fn Bounds.nearest_to(self, at: Point) -> Point { at.max(@low).min(@high) }
