// Moves places until the distances between them are near their journey times. No flat map can
// match every time at once, so this finds a compromise.
import ../rules/link { PlaceId }
import ../rules/timetable { Timetable, pairs }
import ./plane { Point, average, direction, distance, golden_angle, heading, point, zero }

pub type Layout = Map<PlaceId, Point>

pub const rounds = 120

// Two places count as 60 to 8,500 apart, and a journey takes from 1 to 40,000 minutes.
pub type MinuteLength = F64 where 0.001 <= it <= 10_000.0

// How long a minute is on a sketch that has no journeys to go by.
const usual_minute = 14.0

// The length of a minute at which the town stays about as large as it was drawn.
pub fn minute_length(sketch: Layout, times: Timetable) -> MinuteLength {
  var length = 0.0, minutes = 0
  for (a, b) in pairs(times.ids) {
    minutes += times.minutes(a, b) else continue

    // Places that were drawn on top of each other still need room.
    length += max(distance(sketch[a], sketch[b]), 60.0)
  }

  if minutes == 0 { usual_minute } else { length / F64(minutes) }
}

// Lays out a group of linked places. Lengths are in minutes here, in the sketch too. Places aren't
// asked to be nearer than `elbow_room`, so that both ends of a pair of boots can be seen.
pub fn stretched(sketch: Layout, times: Timetable, ids: [PlaceId], elbow_room: F64) -> Layout {
  claim every id: PlaceId { result.has(id) == ids.has(id) }

  drawn = ids.map(id => sketch[id])
  wanted = wanted_distances(times, ids, elbow_room)
  var points = nudged(drawn)
  for _ in 0..rounds {
    for at in 0..points.size { points[at] = pulled(points, at, wanted[at]) }
  }

  (middle, drawn_middle) = (average(points), average(drawn))
  turn = best_turn(points.map(it => it - middle), drawn.map(it => it - drawn_middle))
  var layout = Layout()
  for at, id in ids {
    layout[id] = drawn_middle + (points[at] - middle).rotate(turn)
  }

  layout
}

// Every one of these places has to be reachable from the others.
pub fn wanted_distances(times: Timetable, ids: [PlaceId], elbow_room: F64) -> List<List<F64>> {
  ids.map(a => ids.map(b => {
    max(F64(times.minutes(a, b) else panic("these places are connected")), elbow_room)
  }))
}

// Places that are exactly in line would only ever be pushed along it, so this moves each a little.
pub fn nudged(points: [Point]) -> List<Point> {
  List.filled_by(points.size, at => points[at] + heading(F64(at) * golden_angle) * 0.01)
}

// Each other place would like this one at the right distance, and it goes to the average of their
// wishes. Near places count for more. The method is known as stress majorization.
pub fn pulled(points: [Point], at: Size, wanted: [F64]) -> Point {
  var total = zero, weights = 0.0
  for other, there in points {
    if other == at { continue }
    weight = 1.0 / wanted[other]
    total += (there + direction(points[at] - there) * wanted[other]) * weight
    weights += weight
  }

  if weights == 0.0 { points[at] } else { total / weights }
}

// The rotation that brings `points` nearest to `goals`, which keeps north about where it was.
pub fn best_turn(points: [Point], goals: [Point]) -> Point {
  var total = zero
  for at, it in points { total += point(it.dot(goals[at]), it.cross(goals[at])) }
  total.normalize() else point(1.0, 0.0)
}

// By how many minutes a distance differs from its journey's time, on average.
pub fn typical_error(layout: Layout, times: Timetable) -> F64? {
  errors = pairs(layout.keys()).filter_map(((a, b)) => {
    times.minutes(a, b).map(minutes => (distance(layout[a], layout[b]) - F64(minutes)).abs())
  })

  if errors.is_empty() { none } else { errors.sum() / F64(errors.size) }
}
