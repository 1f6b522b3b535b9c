// The centered view, in which each place's distance from the center is exactly its journey time.
import ../rules/limits { max_places }
import ../rules/link { PlaceId }
import ../rules/timetable { Timetable }
import ./layout { Layout, best_turn, nudged, pulled, rounds, wanted_distances }
import ./plane { Point, direction, point }

// A quickest journey visits no place twice, and spends no longer on a line than one ride would
// take. So the longest has 27 links of 999 minutes, and 12 rides of 1,059, which is 39,681 in all.
pub const longest_journey = max_places * 1000

// Whether a point is this many minutes from (0, 0), apart from rounding in the twelfth digit.
pub spec fn is_on_ring(at: Point, minutes: F64) -> Bool {
  (at.x * at.x + at.y * at.y - minutes * minutes).abs() <= 1e-12 * minutes * minutes + 1e-12
    and at.x.abs() <= 3.0 * minutes
    and at.y.abs() <= 3.0 * minutes
}

// Lengths are in minutes, in the sketch too, and the center goes at (0, 0).
pub fn centered(sketch: Layout, times: Timetable, center: PlaceId, elbow_room: F64) -> Layout {
  claim every id, at in result {
    times.minutes(center, id) is some(minutes)
      and minutes <= longest_journey
      and is_on_ring(at, F64(minutes))
  }

  claim every id in times.ids { result.has(id) == (times.minutes(center, id) is not none) }

  // The search only proposes bearings, so nothing that it does can put a place at the wrong time.
  bearings = find_bearings(sketch, times, center, elbow_room)
  var placed = Layout()
  for id in times.ids {
    minutes = times.minutes(center, id) else continue
    placed[id] = on_ring(bearings[id], minutes)
  }

  placed
}

fn on_ring(bearing: Point, minutes: Int) -> Point {
  require 0 <= minutes <= longest_journey
  claim is_on_ring(result, F64(minutes))

  unit = direction(bearing)
  point(unit.x * F64(minutes), unit.y * F64(minutes))
}

// Slides each place round its ring, so that the distances between the places fit too.
fn find_bearings(sketch: Layout, times: Timetable, center: PlaceId, elbow_room: F64) -> Layout {
  ids = times.reachable(center)
  radii = ids.filter_map(id => times.minutes(center, id))
  drawn = ids.map(id => sketch[id] - sketch[center])
  wanted = wanted_distances(times, ids, elbow_room)
  var points = nudged(drawn)
  for at, radius in radii { points[at] = on_ring(points[at], radius) }
  for _ in 0..rounds {
    for at, radius in radii { points[at] = on_ring(pulled(points, at, wanted[at]), radius) }
  }

  turn = best_turn(points, drawn)
  var bearings = Layout()
  for at, id in ids { bearings[id] = points[at].rotate(turn) }
  bearings
}

// Round numbers of minutes at which to draw rings, of which the last takes in the longest journey.
pub fn ring_times(longest: Int) -> List<Int> {
  require longest >= 0
  claim (result.last() else 0) >= longest

  most_rings = 7
  steps = [1, 2, 5, 10, 15, 30]
  step = steps.first_where(it => it * most_rings >= longest)
    else (60 * longest.ceil_div(60 * most_rings))
  List.filled_by(longest.ceil_div(step), at => (at + 1) * step)
}
