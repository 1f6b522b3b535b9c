import ../rules/town { Spot }
import ../testing/geometry { is_inside }
import ./plane { point_at }

// Stretching can pull the land's points any distance apart, and what's between them is land too.
test "a castaway is clear of all the land between any three of its points" (
  corners: [Spot; 3],
  others: List<Spot>,
  castaways: [Spot; 4],
) {
  triangle = corners.map(point_at)
  for berth in moorings(castaways.map(point_at), triangle + others.map(point_at), none) {
    expect not is_inside(triangle, berth)
    for side, from in triangle {
      for step in 0..100 {
        expect distance(berth, from.mix(triangle[(side + 1) % 3], F64(step) / 100.0)) > 60.0
      }
    }
  }
}
