import random
import ../map/camera { fitted }
import ../map/chart { chart_of }
import ../rules/link { Link, Mode }
import ../rules/town { Spot, Town, add_unchecked }
import ./scene { frame_within }
import ./ways { ways_in }

// A dozen places and thirty links, sketched on a phone.
fn crowded_scene(seed: u64) -> Scene {
  var town = Town(), rng = random.new(seed)
  for _ in 0..12 {
    town.add_place("Hut", :house, Spot { x: rng.below(800) - 400, y: rng.below(800) - 400 })
  }

  for _ in 0..30 {
    (from, mode) = (rng.below(12), Mode.all[rng.below(Mode.all.size)])
    add_unchecked(edit town, Link(from, (from + 1 + rng.below(11)) % 12, mode, 1 + rng.below(150)))
  }

  (chart, size) = (chart_of(town, :sketch), point(390.0, 550.0))
  Scene {
    town,
    chart,
    wears_boots: seed % 2 == 0,
    real_coast: [],
    route: [],
    lit: [],
    start: none,
    chosen: [],
    size,
    controls: [],
    camera: fitted(chart.bounds(), frame_within(size)),
    pins: chart.marks.map((_, mark) => mark.pin),
    markers: Map.of(chart.marks.values(), mark => (mark.place.id, mark.at)),
  }
}

test "a click on any part of a link's minutes goes to that link" (seed: u64) {
  scene = crowded_scene(seed)
  ways = ways_in(scene)
  tags = tags_in(scene, ways)
  for tag in tags.filter(it => it.way.link.mode != :boots) {
    for (x, y) in [(0.0, 0.0), (-0.49, 0.0), (0.49, 0.0), (0.0, -0.49), (0.0, 0.49)] {
      expect link_at(tags, ways, tag.room.middle() + tag.room.size().times(point(x, y)))
        == tag.way.at
    }
  }
}

test "a link that shows no tag can be clicked in its middle, if nothing else is near" (seed: u64) {
  scene = crowded_scene(seed)
  ways = ways_in(scene)
  for way in ways {
    if ways.count(other => distance(other.middle(), way.middle()) < 20.0) > 1 { continue }
    expect link_at(tags_in(scene, ways), ways, way.middle()) == way.at
  }
}
