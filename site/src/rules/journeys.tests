import random
import ../testing/towns { bus }
import ./leg { along, legs_of }
import ./line { Line }
import ./link { Link, Minutes }

fn by_links(links: [Link], from: PlaceId) -> Journeys { quickest(legs_of(links, []), from) }

fn walk(from: PlaceId, to: PlaceId, minutes: Minutes) -> Link { Link(from, to, :walk, minutes) }

test "two short links beat one long one, whichever way they were entered" {
  found = by_links([walk(0, 2, 30), walk(2, 1, 7), walk(0, 1, 5)], 0)
  expect found.get(2) == Journey { minutes: 12, legs: [walk(0, 1, 5), walk(1, 2, 7)].map(along) }
}

test "the quicker of two links between the same places is taken" {
  quick = Link(0, 1, :bus, 4)
  expect by_links([walk(0, 1, 20), quick, walk(1, 0, 9)], 0).get(1)?.legs == [along(quick)]
}

test "a place that can't be reached has no journey" {
  expect by_links([walk(0, 1, 5), walk(2, 3, 5)], 0).keys() == [0, 1]
  expect by_links([], 3).values() == [Journey {}]
}

type Few = Int where 0 <= it < 6

test "the times match Floyd and Warshall's" (entries: List<(Few, Few, Minutes)>) {
  far = 1_000_000
  var times = List.filled_by(6, a => List.filled_by(6, b => if a == b { 0 } else { far }))
  for (a, b, minutes) in entries {
    times[a][b] = min(times[a][b], minutes)
    times[b][a] = times[a][b]
  }

  for via in 0..6 {
    for a in 0..6 {
      for b in 0..6 {
        times[a][b] = min(times[a][b], times[a][via] + times[via][b])
      }
    }
  }

  links = entries.map(((a, b, minutes)) => walk(a, b, minutes))
  for a in 0..6 {
    found = by_links(links, a)
    for b in 0..6 { expect (found.get(b)?.minutes else far) == times[a][b] }
  }
}

test "a ride costs one wait, however many stops it passes, in either direction" {
  offered = legs_of([], [bus("A", 7, [0, 1, 2, 3], [14, 9, 5])])
  (from, to) = each((0, 3), (3, 0))
  expect quickest(offered, from).get(to) is some(journey)
    and journey.minutes == 35
    and journey.legs.map(leg => (leg.moving, leg.ride?.stops())) == [(28, 3)]
}

test "getting off for a shortcut and back on costs the wait again" {
  lines = [bus("A", 5, [0, 1, 2, 3], [2, 30, 2])]
  for (shortcut, minutes, boardings) in [(24, 38, 2), (25, 39, 1), (26, 39, 1)] {
    journey = quickest(legs_of([walk(1, 2, shortcut)], lines), 0)[3]
    expect (journey.minutes, journey.boardings) == (minutes, boardings)
  }
}

// The least minutes, and then the fewest boardings, for a traveler who moves a hop at a time. Their
// state is a place, and the position of the line that they're aboard.
fn hop_by_hop(links: [Link], lines: [Line], from: PlaceId) -> Map<(Int, Int?), (Int, Int)> {
  var moves = List<((Int, Int?), (Int, Int?), Int, Int)>()
  for link in links {
    moves.push(((link.from, none), (link.to, none), link.minutes, 0))
    moves.push(((link.to, none), (link.from, none), link.minutes, 0))
  }

  for aboard, line in lines {
    for at, stop in line.stops {
      moves.push(((stop, none), (stop, aboard), line.wait, 1))
      moves.push(((stop, aboard), (stop, none), 0, 0))
      next = line.stops.get(at + 1) else continue
      moves.push(((stop, aboard), (next, aboard), line.hops[at], 0))
      moves.push(((next, aboard), (stop, aboard), line.hops[at], 0))
    }
  }

  var best = Map<(Int, Int?), (Int, Int)>()
  best[(from, none)] = (0, 0)
  for _ in 0..6 * (lines.size + 1) {
    for (here, there, minutes, boardings) in moves {
      so_far = best.get(here) else continue
      cost = (so_far.0 + minutes, so_far.1 + boardings)
      if best.get(there) is some(known) and known <= cost { continue }
      best[there] = cost
    }
  }

  best
}

// The minutes are few, so that ties are common.
test "times and boardings match those of a traveler who goes a hop at a time" (seed: u64) {
  var rng = random.new(seed), links = List<Link>(), lines = List<Line>()
  for _ in 0..rng.below(5) {
    links.push(walk(rng.below(6), rng.below(6), 1 + rng.below(8)))
  }

  for at in 0..rng.below(4) {
    var ids: List<PlaceId> = [0, 1, 2, 3, 4, 5]
    rng.shuffle(edit ids)
    hops = List.filled_by(1 + rng.below(5), _ => Minutes(1 + rng.below(4)))
    lines.push(bus("Line {at}", rng.below(4), ids[..hops.size + 1], hops))
  }

  (found, expected) = (quickest(legs_of(links, lines), 0), hop_by_hop(links, lines, 0))
  for to in 0..6 {
    expect found.get(to).map(it => (it.minutes, it.boardings)) == expected.get((to, none))
  }
}
