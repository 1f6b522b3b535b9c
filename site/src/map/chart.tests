import ../rules/link { Link, Minutes }
import ../rules/sample { sample }
import ../rules/town { Spot }
import ../testing/geometry { is_inside }
import ../testing/landmarks { east, gran, hermit, home, west }
import ../testing/scenes { unframed_chart }
import ../testing/towns { add_unchecked }

fn Chart.gap(self, a: PlaceId, b: PlaceId) -> F64 { distance(@marks[a].at, @marks[b].at) }

test "the sketch shows every place where it was drawn" {
  for _, mark in unframed_chart(sample, :sketch).marks {
    expect mark.at == point_at(mark.place.spot) and mark.standing == :ashore
  }
}

test "time pulls the stations together, and pushes Gran's away from Home" {
  (drawn, timed) = (unframed_chart(sample, :sketch), unframed_chart(sample, :time(home)))
  expect timed.gap(west, east) < 0.6 * drawn.gap(west, east)
  expect timed.gap(home, gran) > 2.0 * drawn.gap(home, gran)
  expect timed.marks[hermit].standing == :offshore
}

type Few = Int where 0 <= it < 7

fn town_of(spots: [Spot; 7], entries: [(Few, Few, Minutes)]) -> Town {
  var town = Town()
  for spot in spots { town.add_place("Hut", :house, spot) }
  joined = entries[..min(entries.size, 160)].filter(it => it.0 != it.1)
  add_unchecked(edit town, joined.map(((from, to, minutes)) => Link(from, to, :bus, minutes)))
  town
}

test "each place is at its time's radius, or beyond every ring" (
  spots: [Spot; 7],
  entries: List<(Few, Few, Minutes)>,
  center: Few,
) {
  town = town_of(spots, entries)
  (chart, times) = (unframed_chart(town, :rings(center)), town.timetable(true))
  for id, mark in chart.marks {
    radius = chart.gap(center, id) / chart.minute_length
    if times.minutes(center, id) is some(minutes) {
      expect radius.is_near(F64(minutes), 1e-6)
      expect mark.standing == if id == center { :center } else { :away(minutes) }
    } else {
      expect mark.standing == :offshore and radius > F64(chart.ring_times.last() else 0)
    }
  }
}

test "an unreachable place is in open water" (
  spots: [Spot; 7],
  entries: List<(Few, Few, Minutes)>,
  start: Few,
  has_rings: Bool,
) {
  chart =
    unframed_chart(town_of(spots, entries), if has_rings { :rings(start) } else { :time(start) })
  pins = chart.marks.map((_, mark) => mark.pin)
  coast = chart.island.coast.map(it => warp(pins, it))
  for id, mark in chart.marks {
    if mark.standing != :offshore { continue }
    expect not is_inside(coast, mark.at)
    expect chart.marks.all((other, _) => other == id or chart.gap(id, other) > 50.0)
  }
}

test "an unreachable place isn't moored on a stretch of coast that's been pulled long" {
  spots = [
    Spot { x: 0, y: 0 }, Spot { x: 0, y: 0 }, Spot { x: -1162, y: 0 }, Spot { x: 0, y: -638 },
    Spot { x: 2, y: -1951 }, Spot { x: -1001, y: 5 }, Spot { x: 0, y: 656 },
  ]

  chart = unframed_chart(town_of(spots, [(4, 0, 8), (2, 0, 27), (5, 4, 27)]), :time(0))
  expect chart.marks[3].standing == :offshore
  expect not is_inside(chart.coast(), chart.marks[3].at)
}

test "the slowest town that's drawn on one spot, and the quickest and widest, both have rings" {
  (corner, opposite) = (Spot { x: 3000, y: 3000 }, Spot { x: -3000, y: -3000 })
  var slow = Town(), quick = Town()
  for _ in 0..40 { slow.add_place("Hut", :house, corner) }
  for id in 1..40 { slow.add_link(Link(id - 1, id, :walk, 999)) }
  for spot in [corner, opposite] { quick.add_place("Hut", :house, spot) }
  quick.add_link(Link(0, 1, :train, 1))
  for (town, last, minutes) in [(slow, 39, 39 * 999), (quick, 1, 1)] {
    chart = unframed_chart(town, :rings(0))
    expect chart.marks[last].standing == :away(minutes)
    expect (chart.gap(0, last) / chart.minute_length).is_near(F64(minutes), 1e-6)
  }
}
