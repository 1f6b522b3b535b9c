// Walks out from the land to the sea, pixel by pixel, and looks for the dark line on the way.
import test_tabs { BrowserTab }
import ../driver { canvas, open_map, pixel, settle }
import ../map/chart { Lens, chart_of }
import ../map/plane { direction }
import ../map/rubber { warp }
import ../rules/link { Link }
import ../rules/sample { sample }
import ../rules/town { Spot, Town }
import ./scene { resting_scene }

with test_tabs

type Ground = land | sea | line | pale_edge

fn ground_at(tab: BrowserTab, at: Point) -> Ground {
  it = tab.color_at(canvas(), at.x, at.y)

  // A ring reddens the line where it crosses it, so darkness goes by green.
  if it.g < 140 {
    :line
  } else if it.g > 200 and it.g - it.r > 15 {
    :sea
  } else if it.r > 246 and it.b > 224 {
    :pale_edge
  } else {
    :land
  }
}

// Whether the sea is near this point on land, with no line on the way. The pale edge of a name or a
// link may lie over the line.
fn is_bare(tab: BrowserTab, from: Point, outward: Point) -> Bool {
  for step in 0..40 {
    match ground_at(tab, from + outward * F64(step)) {
      :land => {}
      :sea => return true
      :line | :pale_edge => return false
    }
  }

  false
}

// Starts just inside each corner of the mesh's rim, and the middle of each of its edges.
fn gaps_in_coast(tab: BrowserTab, town: Town, lens: Lens) -> List<Point> {
  chart = chart_of(town, lens)
  pins = chart.marks.map((_, mark) => mark.pin)
  mesh = chart.island.mesh
  rim = mesh[mesh.size - 84..].map(it => pixel(tab, chart, warp(pins, it)))
  var gaps = List<Point>()
  for at, corner in rim {
    next = rim[(at + 1) % rim.size]
    outward = direction(corner - next).perpendicular()
    for start in [corner.mix(next, 0.1), corner.mix(next, 0.5)].map(it => it - outward * 2.0) {
      if is_bare(tab, start, outward) { gaps.push(start) }
    }
  }

  gaps
}

fn bare_sample() -> Town {
  var town = copy sample
  town.erase_near(Spot { x: 0, y: 0 }, 9000)
  town
}

// Its coast has deep bays between long headlands.
fn scattered() -> Town {
  var town = bare_sample()
  for spot in [Spot { x: 1300, y: 700 }, Spot { x: -1200, y: 500 }, Spot { x: 100, y: -900 }] {
    town.add_link(Link(town.add_place("Far", :house, spot), 3, :train, 25))
  }

  town
}

test "the coast's dark line runs all the way round, in every view" {
  set_time_limit(4m)
  town = each(bare_sample(), scattered())
  tab = open_map(town: town, has_motion: false)
  tab.resize(1280, 800)
  views: List<(Text, Lens)> = [("Sketch", :sketch), ("Time", :time(0)), ("Rings", :rings(0))]
  for (view, lens) in views {
    tab.click(view)
    settle()
    expect gaps_in_coast(tab, town, lens) == []
  }
}

// Names and rings may lie over the water, but none of them is as yellow as the land.
fn land_round(tab: BrowserTab, marker: Point, radius: F64) -> List<Point> {
  List.filled_by(60, step => marker + heading(F64(6 * step).to_radians()) * radius).filter(at => {
    it = tab.color_at(canvas(), at.x, at.y)
    it.g - it.b > 25
  })
}

test "on a phone, with boots between Home and Office, there's water all round the hermit's islet" {
  set_time_limit(2m)
  var town = copy sample
  town.add_link(Link(0, 6, :boots, 1))
  tab = open_map(town: town, has_motion: false)
  tab.resize(390, 664)
  tab.click("Rings")
  settle()
  hut = resting_scene(town, :rings(0), driver.canvas_size(tab)).marker(11)
  expect driver.color(tab, hut + point(-9.0, 0.0)) == "#fffaec"
  expect land_round(tab, hut, 14.0) != []
  expect land_round(tab, hut, 28.0) + land_round(tab, hut, 31.0) == []
}
