// Towns, lines and timetables that the tests share.
import colors
import json { Json }
import random { Rng }
import ../map/layout { Layout }
import ../map/plane { point }
import ../rules/line { Line, LineColor, Wait }
import ../rules/link { Link, Minutes, Mode, PlaceId }
import ../rules/name { Name }
import ../rules/sample { sample }
import ../rules/timetable { Timetable }
import ../rules/town { Place, Spot, Stroke, Town }
import ./landmarks { clock, harbor, hermit, home, market, office }

pub const crimson: LineColor = colors.rgb(0xc8, 0x10, 0x2e)
pub const teal: LineColor = colors.rgb(0x00, 0x7a, 0x87)

pub fn number_7(wait: Wait = 6) -> Line {
  Line("No. 7", :bus, crimson, wait, [home, market, clock, office], [6, 4, 7])
}

pub fn coast() -> Line {
  Line("Coast", :train, teal, 4, [clock, harbor, hermit], [5, 10])
}

pub fn sample_with(lines: [Line]) -> Town {
  var town = copy sample
  for line in lines { town.add_line(line) }
  town
}

pub fn bus(name: Name, wait: Wait, stops: [PlaceId], hops: [Minutes]) -> Line {
  Line(name, :bus, teal, wait, stops, hops)
}

data Save { places: List<Place>, links: List<Link>, strokes: List<Stroke>, lines: List<Line> }
Save is Json

// Adds links as an older release would have, even if they're twins. Only a save can bring those.
pub fn add_unchecked(edit town: Town, links: [Link]) {
  save = Save {
    places: town.places,
    links: town.links + links,
    strokes: town.strokes,
    lines: town.lines,
  }

  town = json.try_decode<Town>(json.encode(save)) else panic("these links break a rule of towns")
}

// A place for each name, anywhere in a box of this size, with no links.
pub fn scattered_town(edit rng: Rng, names: [Name], width: Int, height: Int) -> Town {
  var town = Town()
  for name in names {
    spot = Spot { x: rng.below(width) - width / 2, y: rng.below(height) - height / 2 }
    town.add_place(name, :house, spot)
  }

  town
}

// Each link is of any mode, may be a twin, and takes up to one of the `longest` times.
pub fn add_random_links(edit town: Town, edit rng: Rng, count: Int, longest: [Int]) {
  var links = List<Link>(), places = town.places.size
  for _ in 0..count {
    (from, mode) = (rng.below(places), Mode.all[rng.below(Mode.all.size)])
    to = (from + 1 + rng.below(places - 1)) % places
    links.push(Link(from, to, mode, 1 + rng.below(longest[rng.below(longest.size)])))
  }

  add_unchecked(edit town, links)
}

pub fn walks(count: Size, entries: [(PlaceId, PlaceId, Minutes)]) -> Timetable {
  links = entries.map(((from, to, minutes)) => Link(from, to, :walk, minutes))
  Timetable(List.filled_by(count, id => PlaceId(id)), links)
}

pub fn drawn_at(spots: [(F64, F64)]) -> Layout {
  var sketch = Layout()
  for id, (x, y) in spots { sketch[id] = point(x, y) }
  sketch
}
