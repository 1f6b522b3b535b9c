// Finds room for each place's name and time, or leaves them out.
import ../map/plane { Bounds, Point, direction, distance, point }
import ../rules/link { PlaceId }

// The name goes over its note, and `rows` has their sizes. A chosen place's name always shows.
pub data Request {
  id: PlaceId,
  marker: Point,
  rows: (Point, Point),
  is_start: Bool,
  is_offshore: Bool,
  is_chosen: Bool,
}

// The start gets its room first. An offshore place is next, since without its words it would seem
// to have its neighbor's time.
fn Request.rank(self) -> Int {
  if @is_start { 0 } else if @is_offshore { 1 } else { 2 }
}

fn Request.size(self) -> Point { point(max(@rows.0.x, @rows.1.x), @rows.0.y + @rows.1.y) }

// The point of its words that's nearest to `at`, which isn't in a corner that a short row leaves
// bare.
fn Request.edge(self, room: Bounds, at: Point) -> Point {
  (name, note) = @rows
  upper = Bounds.around(room.middle() - point(0.0, note.y / 2.0), name).nearest_to(at)
  lower = Bounds.around(room.middle() + point(0.0, name.y / 2.0), note).nearest_to(at)
  if distance(upper, at) <= distance(lower, at) { upper } else { lower }
}

// What's on the canvas before the names are. They keep off the `controls`, the markers' `badges`
// and the `signs`, such as the scale bar. They keep off the links' `tags` and `paths` if they can.
pub data Ground {
  size: Point,
  markers: List<Point>,
  marker_radius: F64,
  controls: List<Bounds>,
  badges: List<Bounds>,
  signs: List<Bounds>,
  tags: List<Bounds>,
  paths: List<Bounds>,
}

// A `line` goes from the room to the marker's rim. A plate is on top if it found no clear room.
pub data Plate { id: PlaceId, room: Bounds, line: (Point, Point)?, is_on_top: Bool = false }

// The sides of a marker on which its name may go, best first.
const sides = [
  (0.0, 1.0), (0.0, -1.0), (1.0, 0.0), (-1.0, 0.0), (0.9, 0.9), (-0.9, 0.9), (0.9, -0.9),
  (-0.9, -0.9), (0.45, 1.0), (-0.45, 1.0), (0.45, -1.0), (-0.45, -1.0), (1.0, 0.45), (-1.0, 0.45),
  (1.0, -0.45), (-1.0, -0.45),
]

// How far from its marker's rim a name may go. The start and the chosen places may go further.
const gaps = [4.0, 16.0, 30.0, 46.0]
const long_gaps = [4.0, 16.0, 30.0, 46.0, 70.0, 100.0, 140.0]

// A line any shorter couldn't be seen.
const shortest_line = 10.0

spec fn are_clear(plates: [Plate], ground: Ground) -> Bool {
  every at, plate in plates {
    plate.is_on_top
      or (ground.is_clear(plate.room)
        and every earlier in 0..at { plate.room.is_clear_of(plates[earlier].room) })
  }
}

spec fn has_chosen(plates: [Plate], requests: [Request]) -> Bool {
  every it in requests { not it.is_chosen or plates.any(plate => plate.id == it.id) }
}

spec fn only_chosen_are_on_top(plates: [Plate], requests: [Request]) -> Bool {
  every plate in plates {
    not plate.is_on_top or requests.any(it => it.is_chosen and it.id == plate.id)
  }
}

pub fn arrange(requests: [Request], ground: Ground) -> List<Plate> {
  claim are_clear(result, ground)
  claim has_chosen(result, requests)
  claim only_chosen_are_on_top(result, requests)

  // Names would jump about under the pointer if a chosen place always went ahead of the others.
  usual = in_turn(requests.sorted_by(it => it.rank()), ground, favors_chosen: false)
  if requests.all(it => not it.is_chosen or usual.any(plate => plate.id == it.id)) { return usual }
  in_turn(requests.sorted_by(it => (it.rank(), not it.is_chosen)), ground, favors_chosen: true)
}

fn in_turn(requests: [Request], ground: Ground, favors_chosen: Bool = false) -> List<Plate> {
  claim are_clear(result, ground) and only_chosen_are_on_top(result, requests)
  claim if favors_chosen { has_chosen(result, requests) }

  var plates = List<Plate>()
  for request in requests {
    insists = favors_chosen and request.is_chosen
    if not insists and not ground.shows(request.marker) { continue }
    if best_plate(request, ground, plates, request.is_start or insists) is some(plate) {
      plates.push(plate)
    } else if insists {
      plates.push(plate_on_top(request, ground, plates))
    }
  }

  plates
}

spec fn fits(plate: Plate, request: Request, ground: Ground, plates: [Plate]) -> Bool {
  plate.id == request.id
    and not plate.is_on_top
    and ground.is_clear(plate.room)
    and plates.all(other => plate.room.is_clear_of(other.room))
}

fn best_plate(request: Request, ground: Ground, plates: [Plate], is_favored: Bool) -> Plate? {
  claim if result is some(plate) { fits(plate, request, ground, plates) }

  rooms = ground.rooms_for(request, if is_favored { long_gaps[..] } else { gaps[..] })
  near = Bounds.of(rooms.flat_map(room => [room.low, room.high]) + [request.marker])
  (tags, paths) = (touching(ground.tags, near), touching(ground.paths, near))
  lines = touching(plates.flat_map(plate => plate.dots()), near)
  words = touching(plates.map(plate => plate.room) + ground.signs, near)
  var best: Plate? = none, least = F64.infinity()
  for room in rooms {
    if not ground.is_clear(room) or plates.any(other => not room.is_clear_of(other.room)) {
      continue
    }

    plate = ground.tied(request, room) else continue
    crossed = plate.dots().count(dot => ground.is_on_marker(dot.middle()) or touches(words, dot))
    if touches(lines, room) or (crossed > 0 and not is_favored) { continue }

    // Whole numbers keep a tie from being broken differently in each frame.
    cost = 20 * plate.dots().size
      + 200 * crossed
      + 100 * tags.count(tag => not tag.is_clear_of(room))
      + 9 * paths.count(dot => not dot.is_clear_of(room))
    if F64(cost) < least { (best, least) = (plate, F64(cost)) }
  }

  best
}

// This hides as little as it can of the other names, and then of everything else.
fn plate_on_top(request: Request, ground: Ground, plates: [Plate]) -> Plate {
  claim result.id == request.id and result.is_on_top

  others = ground.badges + ground.signs
  worst = plates.map(plate => plate.room) + ground.controls
  room = ground.rooms_for(request, long_gaps).min_by(
    room => (
      worst.sum(it => it.overlap(room)).round(),
      ground.tied(request, room) is none,
      others.sum(it => it.overlap(room)).round(),
    )
  ) else panic("there's a room for each side")

  Plate { id: request.id, room, line: ground.tied(request, room)?.line, is_on_top: true }
}

fn touching(things: [Bounds], area: Bounds) -> List<Bounds> {
  things.filter(it => not it.is_clear_of(area))
}

fn touches(things: [Bounds], area: Bounds) -> Bool { things.any(it => not it.is_clear_of(area)) }

fn Ground.is_clear(self, room: Bounds) -> Bool {
  claim result == (@badges + @signs + @controls).all(it => it.is_clear_of(room))

  not touches(@badges, room) and not touches(@signs, room) and not touches(@controls, room)
}

fn Ground.shows(self, marker: Point) -> Bool {
  distance(Bounds { low: plane.zero, high: @size }.nearest_to(marker), marker) < @marker_radius
}

fn Ground.is_on_marker(self, at: Point) -> Bool {
  @markers.any(marker => distance(marker, at) < @marker_radius)
}

// A room that would be off the canvas is slid onto it.
fn Ground.rooms_for(self, request: Request, distances: [F64]) -> List<Bounds> {
  size = request.size()
  half = size / 2.0
  middles = Bounds { low: half, high: @size - half }
  distances.flat_map(gap => sides.map(((x, y)) => {
    reach = half + point(1.0, 1.0) * (@marker_radius + gap)
    Bounds.around(middles.nearest_to(request.marker + reach.times(point(x, y))), size)
  }))
}

// A name has a line to its marker, or else is beside it and plainly nearer to it than to any other.
fn Ground.tied(self, request: Request, room: Bounds) -> Plate? {
  (id, own) = (request.id, request.marker)
  edge = request.edge(room, own)
  if distance(edge, own) >= @marker_radius + shortest_line {
    return Plate { id, room, line: (edge, own + direction(edge - own) * @marker_radius) }
  }

  as_near = @markers.count(it => {
    distance(request.edge(room, it), it) < distance(edge, own) + 5.0
      or distance(room.middle(), it) < distance(room.middle(), own) + 3.0
  })

  if as_near == 1 { Plate { id, room, line: none } } else { none }
}

// Points along the line, as far as any but a line to a marker that's off the canvas could go.
fn Plate.dots(self) -> List<Bounds> {
  (from, to) = @line else return []
  count = (distance(from, to) / 5.0).to_int_clamped(0, 40)
  List.filled_by(
    count,
    at => Bounds.around(from + direction(to - from) * (5.0 * F64(at)), point(3.0, 3.0)),
  )
}
