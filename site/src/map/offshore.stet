// Finds open water for the places that can't be reached.
import ./plane { Disc, Point, average, direction, distance, distance_past, heading }

// What a castaway has to keep clear of. It stays `gap` beyond the land.
data Shallows { land: [Point], gap: F64, rings: List<Disc> }

// Sends each castaway out to sea, on about the side where it was. They all end up clear of the
// land, of each other and of the rings, where a position would read as a time.
pub fn moorings(castaways: [Point], land: [Point], rings: Disc?) -> List<Point> {
  middle = average(land)
  gap = 0.24 * max(land.map(it => distance(it, middle)).max() else 0.0, 300.0)
  var shallows = Shallows { land, gap, rings: [] }
  if rings is some(disc) {
    shallows.rings.push(Disc { ..disc, radius: disc.radius + 0.7 * gap })
  }

  var found = List<Point>()
  for castaway in castaways {
    found.push(free_berth(shallows, middle, direction(castaway - middle), found, 1.3 * gap))
  }

  found
}

// How much further from `middle` the berths have to go, for each to be `gap` beyond this land.
pub fn shortfall(berths: [Point], middle: Point, land: [Point], gap: F64) -> F64 {
  var most = 0.0
  for berth in berths {
    needed = headland(land, middle, direction(berth - middle)) + gap
    most = max(most, needed - distance(berth, middle))
  }

  most
}

// Stretching can leave any amount of land between two of its points. So this goes as far as any of
// them does in this direction, and not just past those that are near the way.
fn headland(land: [Point], start: Point, toward: Point) -> F64 {
  land.map(it => (it - start).dot(toward)).max() else 0.0
}

fn Shallows.reach(self, start: Point, toward: Point) -> F64 {
  max(headland(@land, start, toward) + @gap, distance_past(@rings, start, toward))
}

// Tries further and further along the shore on either side, and then further out.
fn free_berth(shallows: Shallows, middle: Point, side: Point, taken: [Point], room: F64) -> Point {
  var further = 0.0
  loop {
    for step in 0..32 {
      for sense in [1.0, -1.0] {
        toward = side.rotate(heading(sense * 0.1 * F64(step)))
        berth = middle + toward * (shallows.reach(middle, toward) + further)
        if taken.all(other => distance(other, berth) >= room) { return berth }
      }
    }

    further += room
  }
}
