import random

fn ground_of(size: Point, markers: [Point]) -> Ground {
  Ground {
    size,
    markers,
    marker_radius: 11.0,
    controls: [],
    badges: markers.map(it => Bounds.around(it, point(22.0, 22.0))),
    signs: [],
    tags: [],
    paths: [],
  }
}

fn request_at(id: PlaceId, marker: Point) -> Request {
  rows = (point(40.0 + F64(id % 7 * 10), 13.0), point(40.0, 13.0))
  Request { id, marker, rows, is_start: false, is_offshore: false, is_chosen: false }
}

test "the start gets the room that it would have alone, and choosing a name that shows moves none" (
  seed: u64,
  start: PlaceId,
) {
  var rng = random.new(seed)
  markers = List.filled_by(40, _ => point(50.0 + 300.0 * rng.float(), 50.0 + 300.0 * rng.float()))
  ground = ground_of(point(400.0, 400.0), markers)
  var requests = List.filled_by(40, id => request_at(id, markers[id]))
  requests[start].is_start = true
  plates = arrange(requests, ground)
  expect plates.filter(plate => plate.id == start) == arrange([requests[start]], ground)
  for plate in plates { requests[plate.id].is_chosen = true }
  expect arrange(requests, ground) == plates
}

test "the offshore names get the rooms that they would have alone with the start's" (
  seed: u64,
  start: PlaceId,
  chosen: PlaceId,
) {
  var rng = random.new(seed)
  markers = List.filled_by(40, _ => point(50.0 + 300.0 * rng.float(), 50.0 + 300.0 * rng.float()))
  ground = ground_of(point(400.0, 400.0), markers)
  var requests = List.filled_by(40, id => request_at(id, markers[id]))
  for edit request in requests { request.is_offshore = rng.below(4) == 0 }
  requests[start].is_start = true
  requests[chosen].is_chosen = true
  first = arrange(requests.filter(it => it.is_start or it.is_offshore), ground)
  expect arrange(requests, ground)[..first.size] == first
}

test "with no room anywhere, only the chosen names show, on top and clear of each other" {
  middle = point(150.0, 150.0)
  var ground = ground_of(middle * 2.0, List.filled(3, middle))
  ground.signs.push(Bounds.around(middle, ground.size))
  var requests = List.filled_by(3, id => request_at(id, middle))
  expect arrange(requests, ground) == []
  for id in [1, 2] { requests[id].is_chosen = true }
  [first, second] = arrange(requests, ground) else panic("two names should show")
  expect [first, second].all(plate => plate.is_on_top and plate.line is not none)
  expect first.room.overlap(second.room) == 0.0
}

test "a name covers a link's minutes if it has to, and not otherwise" {
  middle = point(150.0, 150.0)
  var ground = ground_of(middle * 2.0, [middle])
  ground.tags.push(Bounds.around(middle + point(0.0, 25.0), point(17.0, 17.0)))
  expect arrange([request_at(0, middle)], ground)[0].room.overlap(ground.tags[0]) == 0.0
  ground.tags.push(Bounds.around(middle, ground.size))
  expect arrange([request_at(0, middle)], ground).size == 1
}
