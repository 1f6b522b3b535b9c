// A town is everything that a person has entered, and is all that's saved.
import json { Json }
import ./journeys
import ./leg { Leg, along, is_along, is_ride_on }
import ./limits { max_ink, max_lines, max_links, max_places, sheet_edge }
import ./line { Line }
import ./link { Link, Minutes, Mode, PlaceId }
import ./name { Name }
import ./refusal { Refusal }
import ./timetable { Timetable, leg_is_matched, route_is_matched }

pub type Coordinate = Int where -sheet_edge <= it <= sheet_edge

// A position on the sketch, from its middle, with y pointing down.
pub data Spot { x: Coordinate, y: Coordinate }

pub table Symbol | label: Str {
  house          | "House"
  office         | "Office"
  station        | "Station"
  bus_stop       | "Bus stop"
  shop           | "Shop"
  cup            | "Café"
  book           | "School"
  tree           | "Park"
  tower          | "Tower"
  anchor         | "Harbor"
  heart          | "Heart"
}

pub table Brush | label: Str {
  river         | "River"
  lane          | "Lane"
  houses        | "Houses"
  woods         | "Woods"
  hills         | "Hills"
}

pub data Place { key id: PlaceId, name: Name, symbol: Symbol, spot: Spot }

// A stroke is scenery. It stretches with the map, and has no effect on any journey.
pub data Stroke { brush: Brush, spots: List<Spot> }

pub type Town {
  pub readonly places: List<Place>,
  pub readonly links: List<Link>,
  pub readonly strokes: List<Stroke>,
  pub readonly lines: List<Line> = [],
}
  claim @places.size <= max_places and @links.size <= max_links
  claim @strokes.sum(stroke => Int(stroke.spots.size)) <= max_ink
  // allow(slow-guard): The sizes have been checked above.
  claim every later in 0..@places.size {
    every earlier in 0..later { @places[earlier].id != @places[later].id }
  }
  // So no journey passes through a place that has been removed.
  // allow(slow-guard): The sizes have been checked above.
  claim every link in @links { can_join(@places, link) }
  claim @lines.size <= max_lines
  // allow(slow-guard): The sizes have been checked above.
  claim every later in 0..@lines.size {
    every earlier in 0..later { @lines[earlier].name != @lines[later].name }
  }
  // allow(slow-guard): The sizes have been checked above.
  claim every line in @lines { can_serve(@places, line) }

pub Town is Json { is_saved = true }

fn can_join(places: [Place], link: Link) -> Bool {
  link.from != link.to
    and places.any(place => place.id == link.from)
    and places.any(place => place.id == link.to)
}

fn can_serve(places: [Place], line: Line) -> Bool {
  line.stops.all(stop => places.any(place => place.id == stop))
}

// How many links of this mode join these two places, in either order.
spec fn count_between(links: [Link], mode: Mode, a: PlaceId, b: PlaceId) -> Int {
  links.count(it => it.mode == mode and ((it.from, it.to) == (a, b) or (it.from, it.to) == (b, a)))
}

// No two places have gained a second link of a mode. An older map may have had several already.
spec fn adds_no_twin(before: [Link], after: [Link]) -> Bool {
  every a: PlaceId {
    every b: PlaceId {
      every mode: Mode {
        count_between(after, mode, a, b) <= max(count_between(before, mode, a, b), 1)
      }
    }
  }
}

pub fn Town.new() -> Town { Town { places: [], links: [], strokes: [] } }

pub fn Town.place(self, id: PlaceId) -> Place? { @places.first_where(place => place.id == id) }

pub fn Town.has(self, id: PlaceId) -> Bool { @places.any(place => place.id == id) }

pub fn Town.has_twin(self, link: Link) -> Bool { @links.any(other => other.is_twin_of(link)) }

// The position of the link that this one would be entered into. An older map may have a choice.
pub fn Town.quickest_twin(self, link: Link) -> Size? {
  claim (result is none) == not @has_twin(link)
  claim if result is some(at) {
    at < @links.size and @links[at].is_twin_of(link) and every position, other in @links {
      if other.is_twin_of(link) { (@links[at].minutes, at) <= (other.minutes, position) }
    }
  }

  var best: Size? = none
  for at, other in @links {
    if not other.is_twin_of(link) { continue }
    if best is some(earlier) and @links[earlier].minutes <= other.minutes { continue }
    best = at
  }

  best
}

pub fn Town.add_place(edit self, name: Name, symbol: Symbol, spot: Spot) -> ignorable PlaceId {
  claim succeeds == (old @places.size < max_places)
  claim @strokes == old @strokes and @lines == old @lines
  claim if fails {
    identical(self, old self)
  } else {
    @places == old @places + [Place { id: result, name, symbol, spot }] and @links == old @links
  }

  if @places.size == max_places { fail Refusal.too_many_places }
  var id: PlaceId = 0
  while @has(id) { id += 1 }
  @places.push(Place { id, name, symbol, spot })
  id
}

// Renames, redraws or moves the place that has this one's id.
pub fn Town.change_place(edit self, changed: Place) {
  claim succeeds == old @has(changed.id)
  claim @places == (old @places).map(place => if place.id == changed.id { changed } else { place })
  claim @links == old @links and @strokes == old @strokes and @lines == old @lines

  at = @places.find_where(place => place.id == changed.id) else fail Refusal.unknown_place
  @places[at] = changed
}

pub fn Town.remove_place(edit self, id: PlaceId) {
  claim @places == (old @places).filter(place => place.id != id)
  claim @links == (old @links).filter(link => link.from != id and link.to != id)
  claim @lines == (old @lines).filter_map(line => line.without(id))
  claim @strokes == old @strokes

  @links.retain(link => link.from != id and link.to != id)
  @lines = @lines.filter_map(line => line.without(id))
  @places.retain(place => place.id != id)
}

// A link that the town already has gets the new minutes, unless that would lengthen a journey. One
// of another mode goes beside it, or a slow walk could take away a quick bus.
pub fn Town.add_link(edit self, link: Link) {
  // This number checks `max_links`, so it's written out.
  spec can_go_in = if old @has_twin(link) { link.mode != :boots } else { old @links.size < 160 }
  claim succeeds == (can_join(old @places, link) and can_go_in)
  claim if fails {
    identical(self, old self)
  } else if old @quickest_twin(link) is some(at) {
    is_retimed(old self, at, link.minutes, self)
      or (identical(self, old self) and link.minutes > @links[at].minutes)
  } else {
    @links == old @links + [link]
  }

  // Even slower minutes are taken, unless they'd lengthen a journey that's made without boots.
  claim every retimed: Town {
    if succeeds
        and old @quickest_twin(link) is some(at)
        and is_retimed(old self, at, link.minutes, retimed)
        and lengthens_nothing((old self).timetable(false), retimed.timetable(false)) {
      @links == retimed.links
    }
  }

  claim adds_no_twin(old @links, @links)
  claim @places == old @places and @strokes == old @strokes and @lines == old @lines
  claim every worn: Bool {
    lengthens_nothing((old self).timetable(worn), @timetable(worn))
  }

  @check_ends(link)
  if @quickest_twin(link) is some(at) {
    if link.mode == :boots { fail Refusal.twin_boots }
    return @retime_link(at, link.minutes)
  }

  if @links.size >= max_links { fail Refusal.too_many_links }
  @links.push(link)
  proof growth_lengthens_nothing(old self, self, true)   // With the boots on,
  proof growth_lengthens_nothing(old self, self, false)  // and with them off.
}

// No journey gets longer so long as the link's own two places stay as near as it had them. Boots
// don't count for that, since they can be taken off.
fn Town.retime_link(edit self, at: Size, minutes: Minutes) {
  require at < @links.size and @links[at].mode != :boots
  claim is_retimed(old self, at, minutes, self)
    or (identical(self, old self) and minutes > @links[at].minutes)
  claim every other: Town {
    if is_retimed(old self, at, minutes, other)
        and lengthens_nothing((old self).timetable(false), other.timetable(false)) {
      @links == other.links
    }
  }

  claim adds_no_twin(old @links, @links)
  claim @strokes == old @strokes
  claim every worn: Bool {
    lengthens_nothing((old self).timetable(worn), @timetable(worn))
  }

  known = @links[at]
  var retimed = copy self
  retimed.links[at] = Link(known.from, known.to, known.mode, minutes)
  proof matched_link_lengthens_nothing(self, at, minutes, retimed, true)
  proof matched_link_lengthens_nothing(self, at, minutes, retimed, false)
  proof harmless_link_is_matched(self, at, minutes, retimed)
  if retimed.timetable(false).is_as_quick_as(known) { self = retimed }
}

// Whether the towns differ only in that the link at this position has these minutes.
spec fn is_retimed(town: Town, at: Size, minutes: Minutes, retimed: Town) -> Bool {
  known = town.links[at]
  retimed.links
      == town.links[..at] + [Link(known.from, known.to, known.mode, minutes)] + town.links[at + 1..]
    and retimed.places == town.places
    and retimed.lines == town.lines
}

// A link can be saved with its own places and mode, even if an older map has its twin.
pub fn Town.change_link(edit self, at: Size, link: Link) {
  require at < @links.size
  spec makes_twin = old @has_twin(link) and not (old @links)[at].is_twin_of(link)
  claim succeeds == (can_join(old @places, link) and not makes_twin)
  claim adds_no_twin(old @links, @links)
  claim if fails {
    identical(self, old self)
  } else {
    @links == (old @links)[..at] + [link] + (old @links)[at + 1..]
  }

  claim @places == old @places and @strokes == old @strokes and @lines == old @lines

  @check_ends(link)
  if @has_twin(link) and not @links[at].is_twin_of(link) {
    fail if link.mode == :boots { Refusal.twin_boots } else { Refusal.twin_link(link.mode) }
  }

  @links[at] = link
}

pub fn Town.remove_link(edit self, at: Size) {
  require at < @links.size
  claim @links == (old @links)[..at] + (old @links)[at + 1..]
  claim @places == old @places and @strokes == old @strokes and @lines == old @lines

  _ = @links.remove(at)
}

fn Town.check_ends(self, link: Link) {
  if link.from == link.to { fail Refusal.same_place }
  if not @has(link.from) or not @has(link.to) { fail Refusal.unknown_place }
}

pub fn Town.add_line(edit self, line: Line) {
  spec is_new_name = every other in old @lines { other.name != line.name }

  // This number checks `max_lines`, so it's written out.
  claim succeeds == (can_serve(old @places, line) and is_new_name and old @lines.size < 12)
  claim if fails { identical(self, old self) } else { @lines == old @lines + [line] }
  claim @places == old @places and @links == old @links and @strokes == old @strokes
  claim every worn: Bool {
    lengthens_nothing((old self).timetable(worn), @timetable(worn))
  }

  if not can_serve(@places, line) { fail Refusal.unknown_place }
  if @lines.size >= max_lines { fail Refusal.too_many_lines }
  if @lines.any(other => other.name == line.name) { fail Refusal.name_taken }
  @lines.push(line)
  proof growth_lengthens_nothing(old self, self, true)   // With the boots on,
  proof growth_lengthens_nothing(old self, self, false)  // and with them off.
}

pub fn Town.change_line(edit self, at: Size, line: Line) {
  require at < @lines.size
  spec is_own_name = every position, other in old @lines {
    position == at or other.name != line.name
  }

  claim succeeds == (can_serve(old @places, line) and is_own_name)
  claim if fails {
    identical(self, old self)
  } else {
    @lines == (old @lines)[..at] + [line] + (old @lines)[at + 1..]
  }

  claim @places == old @places and @links == old @links and @strokes == old @strokes

  if not can_serve(@places, line) { fail Refusal.unknown_place }
  if @lines.find_where(other => other.name == line.name) is some(owner) and owner != at {
    fail Refusal.name_taken
  }

  @lines[at] = line
}

pub fn Town.switch_line(edit self, at: Size, is_running: Bool) {
  require at < @lines.size
  claim @lines
    == (old @lines)[..at] + [(old @lines)[at].switched(is_running)] + (old @lines)[at + 1..]
  claim @places == old @places and @links == old @links and @strokes == old @strokes
  claim every worn: Bool {
    if is_running {
      lengthens_nothing((old self).timetable(worn), @timetable(worn))
    }
  }

  @lines[at] = @lines[at].switched(is_running)
  proof if is_running {
    growth_lengthens_nothing(old self, self, true)   // With the boots on,
    growth_lengthens_nothing(old self, self, false)  // and with them off.
  }
}

pub fn Town.remove_line(edit self, at: Size) {
  require at < @lines.size
  claim @lines == (old @lines)[..at] + (old @lines)[at + 1..]
  claim @places == old @places and @links == old @links and @strokes == old @strokes

  _ = @lines.remove(at)
}

pub fn Town.ink_left(self) -> Int { max_ink - @strokes.sum(stroke => Int(stroke.spots.size)) }

pub fn Town.add_stroke(edit self, stroke: Stroke) {
  claim @places == old @places and @links == old @links and @lines == old @lines

  if stroke.spots.size > @ink_left() { fail Refusal.out_of_ink }
  @strokes.push(stroke)
}

pub fn Town.erase(edit self, is_touched: pure fn(Stroke) -> Bool) {
  claim @places == old @places and @links == old @links and @lines == old @lines
  claim @strokes == (old @strokes).filter(stroke => not is_touched(stroke))

  @strokes.retain(stroke => not is_touched(stroke))
}

// Boots can be taken off, to see the town as it really is. Only the running lines count.
pub fn Town.timetable(self, wears_boots: Bool) -> Timetable {
  claim result.ids == @places.map(place => place.id)
  claim result.links == @links.filter(link => wears_boots or link.mode != :boots)
  claim result.lines == @lines.filter(line => line.is_running)

  Timetable(@ids(), @links_for(wears_boots), lines: @lines.filter(line => line.is_running))
}

// The times that there would be with every line running.
pub fn Town.full_timetable(self, wears_boots: Bool) -> Timetable {
  claim result.ids == @timetable(wears_boots).ids and result.links == @timetable(wears_boots).links
  claim result.lines == @lines

  Timetable(@ids(), @links_for(wears_boots), lines: @lines)
}

fn Town.ids(self) -> List<PlaceId> { @places.map(place => place.id) }

fn Town.links_for(self, wears_boots: Bool) -> List<Link> {
  @links.filter(link => wears_boots or link.mode != :boots)
}

spec fn is_no_slower(before: Timetable, after: Timetable, from: PlaceId, to: PlaceId) -> Bool {
  if before.minutes(from, to) is some(earlier) {
    after.minutes(from, to) is some(later) and later <= earlier
  }
}

// Every journey can still be made, and none takes longer.
spec fn lengthens_nothing(before: Timetable, after: Timetable) -> Bool {
  every from in before.ids {
    every to: PlaceId { is_no_slower(before, after, from, to) }
  }
}

// Whether `grown` has all of the town's links and running lines.
spec fn keeps_ways(town: Town, grown: Town) -> Bool {
  town.links.all(link => grown.links.has(link))
    and town.lines.all(line => not line.is_running or grown.lines.has(line))
}

// The page's times come from a timetable, which leaves out the boots and the lines that are off.
// They get no longer if the town gains links or running lines, if the boots go on, or all three.
pub proof fn shown_times_never_lengthen(
  town: Town,
  wore_boots: Bool,
  grown: Town,
  wears_boots: Bool,
  from: PlaceId,
  to: PlaceId,
) {
  require keeps_ways(town, grown)
  require grown.has(from) and (wears_boots or not wore_boots)
  claim is_no_slower(town.timetable(wore_boots), grown.timetable(wears_boots), from, to)

  if town.timetable(wore_boots).journey(from, to) is some(before) {
    journeys.route_remains(
      town.timetable(wore_boots).offered,
      grown.timetable(wears_boots).offered,
      from,
      to,
      before.legs,
    )
  }
}

proof fn growth_lengthens_nothing(town: Town, grown: Town, wears_boots: Bool) {
  require keeps_ways(town, grown) and grown.places == town.places
  claim lengthens_nothing(town.timetable(wears_boots), grown.timetable(wears_boots))

  prove every from in town.timetable(wears_boots).ids {
    every to: PlaceId {
      is_no_slower(town.timetable(wears_boots), grown.timetable(wears_boots), from, to)
    }
  } by {
    shown_times_never_lengthen(town, wears_boots, grown, wears_boots, from, to)
  }
}

// Each leg of an old journey is still offered, or else it was along the link and has a way round.
proof fn matched_link_lengthens_nothing(
  town: Town,
  at: Size,
  minutes: Minutes,
  retimed: Town,
  worn: Bool,
) {
  require at < town.links.size and is_retimed(town, at, minutes, retimed)

  spec before = town.timetable(worn)
  spec after = retimed.timetable(worn)
  spec known = town.links[at]
  claim if retimed.timetable(false).is_as_quick_as(known) { lengthens_nothing(before, after) }

  if retimed.timetable(false).is_as_quick_as(known) {
    shown_times_never_lengthen(retimed, false, retimed, worn, known.from, known.to)
    shown_times_never_lengthen(retimed, false, retimed, worn, known.to, known.from)
    prove every leg in before.offered { after.takes_at_most(leg.from, leg.to, leg.minutes()) } by {
      if not is_along(known, leg) {
        other_leg_remains(town, at, minutes, retimed, worn, leg)
        legs_start_in_town(retimed, worn, leg)
        leg_is_matched(after, leg)
      }
    }

    prove every from in before.ids {
      every to: PlaceId { is_no_slower(before, after, from, to) }
    } by {
      if before.journey(from, to) is some(journey) {
        route_is_matched(after, before.offered, from, to, journey.legs)
      }
    }
  }
}

proof fn other_leg_remains(
  town: Town,
  at: Size,
  minutes: Minutes,
  retimed: Town,
  worn: Bool,
  leg: Leg,
) {
  require at < town.links.size and is_retimed(town, at, minutes, retimed)
  require town.timetable(worn).offered.has(leg) and not is_along(town.links[at], leg)
  claim retimed.timetable(worn).offered.has(leg)
}

proof fn legs_start_in_town(town: Town, worn: Bool, leg: Leg) {
  require town.timetable(worn).offered.has(leg)
  claim town.has(leg.from)

  prove every link in town.links {
    if is_along(link, leg) { town.has(leg.from) }
  }

  prove every line in town.lines {
    if is_ride_on(line, leg) { town.has(leg.from) }
  }
}

// A link that's no slower matches itself. Otherwise the journey between its places is the test.
proof fn harmless_link_is_matched(town: Town, at: Size, minutes: Minutes, retimed: Town) {
  require at < town.links.size and town.links[at].mode != :boots
  require is_retimed(town, at, minutes, retimed)

  spec known = town.links[at]
  spec is_matched = retimed.timetable(false).is_as_quick_as(known)
  claim is_matched or minutes > known.minutes
  claim every other: Town {
    if is_retimed(town, at, minutes, other)
        and lengthens_nothing(town.timetable(false), other.timetable(false)) {
      is_matched
    }
  }

  leg_is_matched(town.timetable(false), along(known))
  leg_is_matched(town.timetable(false), along(known.reversed()))
  leg_is_matched(retimed.timetable(false), along(retimed.links[at]))
  leg_is_matched(retimed.timetable(false), along(retimed.links[at].reversed()))
  prove every other: Town {
    if is_retimed(town, at, minutes, other)
        and lengthens_nothing(town.timetable(false), other.timetable(false)) {
      is_matched
    }
  } by {
    if is_retimed(town, at, minutes, other) {
      shown_times_never_lengthen(other, false, retimed, false, known.from, known.to)
      shown_times_never_lengthen(other, false, retimed, false, known.to, known.from)
    }
  }
}

pub proof fn line_that_is_off_changes_no_time(town: Town, at: Size, bare: Town, wears_boots: Bool) {
  require at < town.lines.size and not town.lines[at].is_running
  require bare.places == town.places and bare.links == town.links
  require bare.lines == town.lines[..at] + town.lines[at + 1..]
  claim every from: PlaceId {
    every to: PlaceId {
      town.timetable(wears_boots).minutes(from, to) == bare.timetable(wears_boots).minutes(from, to)
    }
  }
}

pub proof fn boots_put_places_a_minute_apart(town: Town, pair: Link) {
  require town.links.has(pair) and pair.mode == :boots
  claim town.timetable(true).minutes(pair.from, pair.to) == 1
  claim town.timetable(true).minutes(pair.to, pair.from) == 1

  prove journeys.is_route(town.timetable(true).offered, pair.from, pair.to, [along(pair)])
  prove journeys.is_route(town.timetable(true).offered, pair.to, pair.from, [
    along(pair.reversed()),
  ])
}
