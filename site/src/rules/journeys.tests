import ./link { Minutes }

fn walk(from: PlaceId, to: PlaceId, minutes: Minutes) -> Link { Link(from, to, :walk, minutes) }

test "two short links beat one long one, whichever way they were entered" {
  found = quickest([walk(0, 2, 30), walk(2, 1, 7), walk(0, 1, 5)], 0)
  expect found.get(2) == Journey { minutes: 12, legs: [walk(0, 1, 5), walk(1, 2, 7)] }
}

test "the quicker of two links between the same places is taken" {
  bus = Link(0, 1, :bus, 4)
  expect quickest([walk(0, 1, 20), bus, walk(1, 0, 9)], 0).get(1)?.legs == [bus]
}

test "a place that can't be reached has no journey" {
  expect quickest([walk(0, 1, 5), walk(2, 3, 5)], 0).keys() == [0, 1]
  expect quickest([], 3).values() == [Journey {}]
}

type Few = Int where 0 <= it < 6

test "the times match Floyd and Warshall's" (entries: List<(Few, Few, Minutes)>) {
  far = 1_000_000
  var times = List.filled_by(6, a => List.filled_by(6, b => if a == b { 0 } else { far }))
  for (a, b, minutes) in entries {
    times[a][b] = min(times[a][b], minutes)
    times[b][a] = times[a][b]
  }

  for via in 0..6 {
    for a in 0..6 {
      for b in 0..6 {
        times[a][b] = min(times[a][b], times[a][via] + times[via][b])
      }
    }
  }

  links = entries.map(((a, b, minutes)) => walk(a, b, minutes))
  for a in 0..6 {
    found = quickest(links, a)
    for b in 0..6 { expect (found.get(b)?.minutes else far) == times[a][b] }
  }
}
