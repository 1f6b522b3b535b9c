// A town is everything that a person has entered, and is all that's saved. The changes that can be
// made to it are in its parts, in town/.
import json { Json }
import ./journeys
import ./leg { Leg, along, is_along, is_ride_on }
import ./limits { max_ink, max_lines, max_links, max_places, sheet_edge }
import ./line { Line }
import ./link { Link, Minutes, Mode, PlaceId }
import ./name { Name }
import ./refusal { Refusal }
import ./timetable { Timetable, leg_is_matched, route_is_matched }

part town/places, town/links, town/lines, town/strokes, town/journey_proofs

pub type Coordinate = Int where -sheet_edge <= it <= sheet_edge

// A position on the sketch, from its middle, with y pointing down.
pub data Spot { x: Coordinate, y: Coordinate }

pub table Symbol | label: Str {
  house          | "House"
  office         | "Office"
  station        | "Station"
  bus_stop       | "Bus stop"
  shop           | "Shop"
  cup            | "Café"
  book           | "School"
  tree           | "Park"
  tower          | "Tower"
  anchor         | "Harbor"
  heart          | "Heart"
}

pub table Brush | label: Str {
  river         | "River"
  lane          | "Lane"
  houses        | "Houses"
  woods         | "Woods"
  hills         | "Hills"
}

pub data Place { key id: PlaceId, name: Name, symbol: Symbol, spot: Spot }

// A stroke is scenery. It stretches with the map, and has no effect on any journey.
pub data Stroke { brush: Brush, spots: List<Spot> }

pub type Town {
  pub readonly places: List<Place>,
  pub readonly links: List<Link>,
  pub readonly strokes: List<Stroke>,
  pub readonly lines: List<Line> = [],
}
  claim @places.size <= max_places and @links.size <= max_links
  claim @strokes.sum(stroke => Int(stroke.spots.size)) <= max_ink
  // allow(slow-guard): The sizes have been checked above.
  claim every later in 0..@places.size {
    every earlier in 0..later { @places[earlier].id != @places[later].id }
  }
  // So no journey passes through a place that has been removed.
  // allow(slow-guard): The sizes have been checked above.
  claim every link in @links { can_join(@places, link) }
  claim @lines.size <= max_lines
  // allow(slow-guard): The sizes have been checked above.
  claim every later in 0..@lines.size {
    every earlier in 0..later { @lines[earlier].name != @lines[later].name }
  }
  // allow(slow-guard): The sizes have been checked above.
  claim every line in @lines { can_serve(@places, line) }

pub Town is Json { is_saved = true }

fn can_join(places: [Place], link: Link) -> Bool {
  link.from != link.to
    and places.any(place => place.id == link.from)
    and places.any(place => place.id == link.to)
}

fn can_serve(places: [Place], line: Line) -> Bool {
  line.stops.all(stop => places.any(place => place.id == stop))
}

pub fn Town.new() -> Town { Town { places: [], links: [], strokes: [] } }

pub fn Town.place(self, id: PlaceId) -> Place? { @places.first_where(place => place.id == id) }

pub fn Town.has(self, id: PlaceId) -> Bool { @places.any(place => place.id == id) }

// Boots can be taken off, to see the town as it really is. Only the running lines count.
pub fn Town.timetable(self, wears_boots: Bool) -> Timetable {
  claim result.ids == @places.map(place => place.id)
  claim result.links == @links.filter(link => wears_boots or link.mode != :boots)
  claim result.lines == @lines.filter(line => line.is_running)

  Timetable(@ids(), @links_for(wears_boots), lines: @lines.filter(line => line.is_running))
}

// The times that there would be with every line running.
pub fn Town.full_timetable(self, wears_boots: Bool) -> Timetable {
  claim result.ids == @timetable(wears_boots).ids and result.links == @timetable(wears_boots).links
  claim result.lines == @lines

  Timetable(@ids(), @links_for(wears_boots), lines: @lines)
}

fn Town.ids(self) -> List<PlaceId> { @places.map(place => place.id) }

fn Town.links_for(self, wears_boots: Bool) -> List<Link> {
  @links.filter(link => link.is_in_use(wears_boots))
}
