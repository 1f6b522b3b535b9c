// Walks out from the land to the sea, pixel by pixel, and looks for the dark line on the way.
import random
import test_tabs { BrowserTab }
import ../map/chart { Lens }
import ../map/island { facets }
import ../map/plane { direction, distance }
import ../map/rubber { warp }
import ../rules/link { Link }
import ../rules/name { Name }
import ../rules/sample { sample }
import ../rules/town { Spot, Town }
import ../testing/driver { canvas, open_map, pixel, scene_in, settle }
import ../testing/geometry { gap_to_side, is_inside }
import ../testing/landmarks { cafe, hermit, home, market, office }
import ../testing/scenes { resting_scene }
import ../testing/towns { add_random_links, scattered_town }
import ./scene

with test_tabs

type Ground = land | sea | line | pale_edge

fn ground_at(tab: BrowserTab, at: Point) -> Ground {
  it = tab.color_at(canvas(), at.x, at.y)

  // A ring reddens the line where it crosses it, so darkness goes by green.
  if it.g < 140 {
    :line
  } else if it.g > 200 and it.g - it.r > 15 {
    :sea
  } else if it.r > 246 and it.b > 224 {
    :pale_edge
  } else {
    :land
  }
}

// Whether the sea is near this point on land, with no line on the way. The pale edge of a name or a
// link may lie over the line.
fn is_bare(tab: BrowserTab, from: Point, outward: Point) -> Bool {
  for step in 0..40 {
    match ground_at(tab, from + outward * F64(step)) {
      :land => {}
      :sea => return true
      :line | :pale_edge => return false
    }
  }

  false
}

// The mesh's outer ring is its 14th, and each ring has six more corners than the one before.
const rim_corners = 14 * 6

// Starts just inside each corner of the mesh's rim, and the middle of each of its edges.
fn gaps_in_coast(tab: BrowserTab, town: Town, lens: Lens) -> List<Point> {
  scene = scene_in(tab, lens, town: town)
  mesh = scene.chart.island.mesh
  rim = mesh[mesh.size - rim_corners..].map(it => pixel(scene, warp(scene.pins, it)))
  var gaps = List<Point>()
  for at, corner in rim {
    next = rim[(at + 1) % rim.size]
    outward = direction(corner - next).perpendicular()
    for start in [corner.mix(next, 0.1), corner.mix(next, 0.5)].map(it => it - outward * 2.0) {
      if is_bare(tab, start, outward) { gaps.push(start) }
    }
  }

  gaps
}

fn bare_sample() -> Town {
  var town = copy sample
  town.erase(_ => true)
  town
}

// Its coast has deep bays between long headlands.
fn far_flung() -> Town {
  var town = bare_sample()
  for spot in [Spot { x: 1300, y: 700 }, Spot { x: -1200, y: 500 }, Spot { x: 100, y: -900 }] {
    town.add_link(Link(town.add_place("Far", :house, spot), market, :train, 25))
  }

  town
}

test "the coast's dark line runs all the way round, in every view" {
  set_time_limit(4m)
  town = each(bare_sample(), far_flung())
  tab = open_map(town: town, has_motion: false)
  tab.resize(1280, 800)
  views: List<(Text, Lens)> = [("Sketch", :sketch), ("Time", :time(home)), ("Rings", :rings(home))]
  for (view, lens) in views {
    tab.click(view)
    settle()
    expect gaps_in_coast(tab, town, lens) == []
  }
}

// Names and rings may lie over the water, but none of them is as yellow as the land.
fn land_round(tab: BrowserTab, marker: Point, radius: F64) -> List<Point> {
  List.filled_by(60, step => marker + heading(F64(6 * step).to_radians()) * radius).filter(at => {
    it = tab.color_at(canvas(), at.x, at.y)
    it.g - it.b > 25
  })
}

test "on a phone, with boots between Home and Office, there's water all round the hermit's islet" {
  set_time_limit(2m)
  var town = copy sample
  town.add_link(Link(home, office, :boots, 1))
  tab = open_map(town: town, has_motion: false)
  tab.resize(390, 664)
  tab.click("Rings")
  settle()
  hut = driver.markers(tab, :rings(home), town: town)[hermit]
  expect driver.color(tab, hut + point(-9.0, 0.0)) == "#fffaec"
  expect land_round(tab, hut, 14.0) != []
  expect land_round(tab, hut, 28.0) + land_round(tab, hut, 31.0) == []
}

fn sides_of(outline: [Point]) -> List<(Point, Point)> {
  List.filled_by(outline.size, at => (outline[at], outline[(at + 1) % outline.size]))
}

// The fewest pixels between any islet and the land, which is the coast, the facets, and the islets
// under the places that are ashore.
fn narrowest_water(scene: Scene) -> F64 {
  (marks, radius) = (scene.chart.marks.values(), scene.marker_radius())
  mesh = scene.chart.island.mesh.map(it => scene.project(it))
  var land = facets.map(facet => facet.corners[..].map(corner => mesh[corner]))
  land.push(scene.chart.island.coast.map(it => scene.project(it)))
  for mark in marks.filter(it => it.standing != :offshore) {
    land.push(islet(scene.marker(mark.place.id), radius))
  }

  var narrowest = F64.infinity(), sides = land.flat_map(it => sides_of(it))
  for mark in marks.filter(it => it.standing == :offshore) {
    middle = scene.marker(mark.place.id)
    expect not land.any(outline => is_inside(outline, middle))
    reach = islet(middle, radius).map(it => distance(it, middle)).max() else 0.0
    for (from, to) in sides {
      narrowest = min(narrowest, gap_to_side(middle, from, to) - reach)
    }
  }

  narrowest
}

// The dark lines of the two shores take up 3.4 of these.
const visible_water = 8.0

// The least canvases of a phone and of a short wide window, and three usual ones.
const canvases = [(320.0, 384.0), (545.0, 320.0), (390.0, 452.0), (928.0, 800.0), (2208.0, 1440.0)]

test "water shows between each islet and the mainland, in any town and on any canvas" {
  set_time_limit(2m)
  var rng = random.new(each(0..24))
  (places, spread) = (2 + rng.below(39), [60, 800, 6000][rng.below(3)])
  var town = scattered_town(edit rng, List.filled(places, Name("Hut")), spread, spread)
  links = rng.below(places + 4)
  add_random_links(edit town, edit rng, links, [9, 60, 999])
  for lens in [Lens.time(0), Lens.rings(0)] {
    for (width, height) in canvases {
      expect narrowest_water(resting_scene(town, lens, point(width, height))) >= visible_water
    }
  }
}

test "water shows round the hermit's islet on a phone, whichever place has boots to Home" {
  set_time_limit(2m)
  var town = copy sample
  town.add_link(Link(home, each(cafe..hermit), :boots, 1))
  for start in 0..12 {
    for lens in [Lens.time(start), Lens.rings(start)] {
      expect narrowest_water(resting_scene(town, lens, point(390.0, 452.0))) >= visible_water
    }
  }
}
