// The evenly spaced spots that a brush leaves, however fast the hand moves.
import ../rules/town { Spot }
import ./plane { direction, distance, point_at, spot_at }

const spacing = 24.0

pub fn extend(edit spots: List<Spot>, hand: Spot) {
  if spots.is_empty() { spots.push(hand) }
  goal = point_at(hand)
  loop {
    last = point_at(spots[spots.size - 1])
    if distance(last, goal) < spacing { return }
    spots.push(spot_at(last + direction(goal - last) * spacing))
  }
}

test "a quick hand leaves no gap, and a slow one no blot" {
  var spots = List<Spot>()
  for x in [0, 3, 10, 80, 81] { extend(edit spots, Spot { x, y: 5 }) }
  expect spots.map(spot => spot.x) == [0, 24, 48, 72]
}
