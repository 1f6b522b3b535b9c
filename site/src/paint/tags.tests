import random
import ../rules/name { Name }
import ../testing/scenes { resting_scene }
import ../testing/towns { add_random_links, bus, scattered_town }
import ./ways { ways_in }

// A dozen places, thirty links and up to three lines, sketched on a phone.
fn crowded_scene(seed: u64) -> Scene {
  var rng = random.new(seed)
  var town = scattered_town(edit rng, List.filled(12, Name("Hut")), 800, 800)
  add_random_links(edit town, edit rng, 30, [150])
  for at in 0..rng.below(4) {
    link = town.links[rng.below(30)]
    third = town.places.filter(it => it.id != link.from and it.id != link.to)[rng.below(10)].id
    town.add_line(bus("Line {at}", 5, [link.from, link.to, third], [4, 120]))
  }

  Scene { ..resting_scene(town, :sketch, point(390.0, 550.0)), wears_boots: seed % 2 == 0 }
}

test "a click on any part of a tag's minutes goes to its link or line" (seed: u64) {
  scene = crowded_scene(seed)
  ways = ways_in(scene)
  tags = tags_in(scene, ways)
  for tag in tags.filter(it => it.way.link.mode != :boots) {
    for (x, y) in [(0.0, 0.0), (-0.49, 0.0), (0.49, 0.0), (0.0, -0.49), (0.0, 0.49)] {
      expect owner_at(tags, ways, tag.room.middle() + tag.room.size().times(point(x, y)))
        == tag.way.owner
    }
  }
}

test "a link that shows no tag can be clicked in its middle, if nothing else is near" (seed: u64) {
  scene = crowded_scene(seed)
  ways = ways_in(scene)
  for way in ways {
    if ways.count(other => distance(other.middle(), way.middle()) < 20.0) > 1 { continue }
    expect owner_at(tags_in(scene, ways), ways, way.middle()) == way.owner
  }
}

test "a hop is clear of each other way between its places, even boots" (seed: u64) {
  ways = ways_in(crowded_scene(seed))
  for hop in ways.filter(way => way.owner is :line(_, _)) {
    beside = ways.filter(way => way.link.ends() == hop.link.ends())
    expect beside.count(way => distance(way.middle(), hop.middle()) < 20.0) == 1
  }
}
