// The quickest journey between every two places. All the times on the page come from here.
import ./journeys { Journey, Journeys, are_real, are_settled, are_unbeaten, quickest }
import ./leg { Leg, is_offered, legs_of }
import ./line { Line }
import ./link { Link, PlaceId }

// It counts each line that it's given, whatever that line's switch says.
pub type Timetable {
  pub readonly ids: List<PlaceId>,
  pub readonly links: List<Link>,
  pub readonly lines: List<Line>,
  pub readonly offered: List<Leg>,
  journeys: Map<PlaceId, Journeys>,
}
  claim every leg: Leg { @offered.has(leg) == is_offered(@links, @lines, leg) }
  claim every id in @ids { @journeys.has(id) }
  claim every from, found in @journeys {
    are_real(@offered, from, found) and are_unbeaten(@offered, from, found)
  }
  claim every _, found in @journeys { are_settled(@offered, found) }

pub fn Timetable.new(ids: [PlaceId], links: [Link], lines: [Line] = []) -> Timetable {
  claim result.ids == ids and result.links == links and result.lines == lines

  offered = legs_of(links, lines)
  var found = Map<PlaceId, Journeys>()
  for id in ids { found[id] = quickest(offered, id) }
  Timetable { ids, links, lines, offered, journeys: found }
}

pub fn Timetable.journey(self, from: PlaceId, to: PlaceId) -> read Journey? {
  // Of equally quick routes, none has fewer boardings.
  claim every legs: [Leg] {
    if result is some(journey) and journeys.is_route(@offered, from, to, legs) {
      journeys.total(legs) > journeys.total(journey.legs)
        or journeys.rides_in(legs) >= journeys.rides_in(journey.legs)
    }
  }

  (try @journeys.get(from)).get(to)
}

pub fn Timetable.minutes(self, from: PlaceId, to: PlaceId) -> Int? {
  // A time is never invented: it's the sum along a route that can really be taken.
  claim if result is some(minutes) {
    @journey(from, to) is some(journey)
      and journeys.is_route(@offered, from, to, journey.legs)
      and minutes == journeys.total(journey.legs)
  }

  claim if result is some(minutes) {
    if from == to { minutes == 0 } else { minutes >= 1 }
  }

  // If there's any route, there's a time, and no route is quicker.
  claim every legs: [Leg] {
    if @ids.has(from) and journeys.is_route(@offered, from, to, legs) {
      result is some(minutes) and minutes <= journeys.total(legs)
    }
  }

  prove journeys.is_route(@offered, from, from, [])
  @journey(from, to)?.minutes
}

// Whether the journeys between this link's places, there and back, take no longer than it does.
pub fn Timetable.is_as_quick_as(self, link: Link) -> Bool {
  @takes_at_most(link.from, link.to, link.minutes)
    and @takes_at_most(link.to, link.from, link.minutes)
}

pub fn Timetable.takes_at_most(self, from: PlaceId, to: PlaceId, limit: Int) -> Bool {
  @minutes(from, to) is some(minutes) and minutes <= limit
}

// The places that can be reached from this one, which include itself.
pub fn Timetable.reachable(self, from: PlaceId) -> List<PlaceId> {
  claim every to: PlaceId {
    result.has(to) == (@ids.has(to) and @minutes(from, to) is not none)
  }

  @ids.filter(to => @minutes(from, to) is not none)
}

// The places that stay ashore in the Time view.
pub fn Timetable.mainland(self, start: PlaceId?) -> List<PlaceId> {
  claim if start is some(from) and @ids.any(to => to != from and @minutes(from, to) is not none) {
    result == @reachable(from)
  } else {
    result == @largest_group()
  }

  from = start else return @largest_group()
  group = @reachable(from)
  if group.any(id => id != from) { group } else { @largest_group() }
}

// The largest group of places that can all reach each other. A tie goes to the earliest place.
fn Timetable.largest_group(self) -> List<PlaceId> {
  claim if @ids.is_empty() {
    result.is_empty()
  } else {
    any id in @ids { result == @reachable(id) }
  }

  claim every id in @ids { @reachable(id).size <= result.size }

  var largest = List<PlaceId>()
  for id in @ids {
    group = @reachable(id)
    if group.size > largest.size { largest = group }
  }

  largest
}

// Every two different places, once each.
pub fn pairs(ids: [PlaceId]) -> List<(PlaceId, PlaceId)> {
  var found = List<(PlaceId, PlaceId)>()
  for at, first in ids {
    for second in ids[at + 1..] { found.push((first, second)) }
  }

  found
}

// No journey takes longer than one leg that makes it.
pub proof fn leg_is_matched(times: Timetable, leg: Leg) {
  require times.offered.has(leg) and times.ids.has(leg.from)
  claim times.takes_at_most(leg.from, leg.to, leg.minutes())

  prove journeys.is_route(times.offered, leg.from, leg.to, [leg])
}

// If these times match each leg of a route, they match the whole route.
pub proof fn route_is_matched(
  times: Timetable,
  offered: [Leg],
  from: PlaceId,
  to: PlaceId,
  legs: [Leg],
) {
  require times.ids.has(from) and journeys.is_route(offered, from, to, legs)
  require every leg in offered { times.takes_at_most(leg.from, leg.to, leg.minutes()) }
  claim times.minutes(from, to) is some(minutes) and minutes <= journeys.total(legs)

  if legs.last() is some(last) {
    route_is_matched(times, offered, from, last.from, legs[..legs.size - 1])
    if times.journey(last.from, to) is some(way_round) {
      going_on_is_no_quicker(times, from, last.from, to, way_round.legs)
    }
  }
}

// Going to one place, and on from there by any route, is no quicker than the journey.
proof fn going_on_is_no_quicker(
  times: Timetable,
  from: PlaceId,
  via: PlaceId,
  to: PlaceId,
  legs: [Leg],
) {
  require journeys.is_route(times.offered, via, to, legs)
  claim if times.minutes(from, via) is some(first) {
    times.minutes(from, to) is some(minutes) and minutes <= first + journeys.total(legs)
  }

  if legs.last() is some(last) {
    going_on_is_no_quicker(times, from, via, last.from, legs[..legs.size - 1])
  }
}
