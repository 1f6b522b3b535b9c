// Finds the quickest journeys, and proves that they are.
import ./link { Link, PlaceId }

// Each leg is a link, turned to face the way that it's traveled.
pub data Journey { minutes: Int = 0, legs: List<Link> = [] }

// The journeys from one place, by where they end. A place that can't be reached has no entry, so
// there's no time to show for it by mistake.
pub type Journeys = Map<PlaceId, Journey>

pub spec fn total(legs: [Link]) -> Int { legs.sum(leg => Int(leg.minutes)) }

// Whether someone could get from one place to the other by taking these legs in order.
pub spec fn is_route(links: [Link], from: PlaceId, to: PlaceId, legs: [Link]) -> Bool {
  last = legs.last() else return from == to
  last.to == to
    and (links.has(last) or links.has(last.reversed()))
    and is_route(links, from, last.from, legs[..legs.size - 1])
}

// Each journey follows the links, and takes the sum of their minutes.
pub spec fn are_real(links: [Link], from: PlaceId, found: Journeys) -> Bool {
  every to, journey in found {
    is_route(links, from, to, journey.legs) and journey.minutes == total(journey.legs)
  }
}

// No route is quicker than these journeys, or gets to a place that they don't.
pub spec fn are_unbeaten(links: [Link], from: PlaceId, found: Journeys) -> Bool {
  every to: PlaceId {
    every legs: [Link] {
      if is_route(links, from, to, legs) { arrives_within(found, to, total(legs)) }
    }
  }
}

pub spec fn arrives_within(found: Journeys, to: PlaceId, minutes: Int) -> Bool {
  found.get(to) is some(journey) and journey.minutes <= minutes
}

spec fn is_no_shortcut(found: Journeys, leg: Link) -> Bool {
  if found.get(leg.from) is some(start) {
    arrives_within(found, leg.to, start.minutes + leg.minutes)
  }
}

spec fn are_settled(links: [Link], found: Journeys) -> Bool {
  every link in links {
    is_no_shortcut(found, link) and is_no_shortcut(found, link.reversed())
  }
}

// Each improvement reaches a new place, or takes some minutes off a journey.
spec fn work_left(found: Journeys) -> (Int, Int) {
  (Int.max_value() - found.size, found.values().sum(journey => journey.minutes))
}

// This is Bellman and Ford's method: try every link in both directions, until none of them helps.
pub fn quickest(links: [Link], from: PlaceId) -> Journeys {
  claim are_real(links, from, result)
  claim are_unbeaten(links, from, result)
  claim terminates

  var found = Journeys()
  found[from] = Journey {}
  loop {
    invariant are_real(links, from, found) and arrives_within(found, from, 0)
    invariant every _, journey in found { journey.minutes >= 0 }
    decreases (work_left(found).0, work_left(found).1)

    spec before = work_left(found)
    var has_improved = false
    for at, link in links {
      invariant are_real(links, from, found) and arrives_within(found, from, 0)
      invariant has_improved or are_settled(links[..at], found)
      invariant every _, journey in found { journey.minutes >= 0 }
      invariant if has_improved { work_left(found) < before } else { work_left(found) == before }

      if improve(edit found, link) { has_improved = true }
      if improve(edit found, link.reversed()) { has_improved = true }
    }

    prove work_left(found).0 >= 0 and work_left(found).1 >= 0
    if not has_improved {
      proof settled_is_unbeaten(links, from, found)
      return found
    }
  }
}

// Takes this leg if it's the best way yet to its far end, and says whether it did.
fn improve(edit found: Journeys, leg: Link) -> Bool {
  start = found.get(leg.from) else return false
  minutes = start.minutes + leg.minutes
  if found.get(leg.to) is some(best) and best.minutes <= minutes { return false }
  found[leg.to] = Journey { minutes, legs: start.legs + [leg] }
  true
}

proof fn settled_is_unbeaten(links: [Link], from: PlaceId, found: Journeys) {
  require are_settled(links, found) and arrives_within(found, from, 0)
  claim are_unbeaten(links, from, found)

  prove every to: PlaceId {
    every legs: [Link] {
      if is_route(links, from, to, legs) { arrives_within(found, to, total(legs)) }
    }
  } by {
    settled_beats(links, from, found, to, legs)
  }
}

// By induction on the route: its last leg is no shortcut, and nor is the part before that.
proof fn settled_beats(links: [Link], from: PlaceId, found: Journeys, to: PlaceId, legs: [Link]) {
  require are_settled(links, found) and arrives_within(found, from, 0)
  claim if is_route(links, from, to, legs) { arrives_within(found, to, total(legs)) }

  if legs.last() is some(last) {
    settled_beats(links, from, found, last.from, legs[..legs.size - 1])
  }
}

// With more links, in any order, every journey can still be made, and none takes longer.
pub proof fn more_links_never_lengthen(links: [Link], more: [Link], from: PlaceId, to: PlaceId) {
  require every link in links { more.has(link) }
  claim if quickest(links, from).get(to) is some(before) {
    arrives_within(quickest(more, from), to, before.minutes)
  }

  if quickest(links, from).get(to) is some(before) {
    route_remains(links, more, from, to, before.legs)
  }
}

pub proof fn route_remains(links: [Link], more: [Link], from: PlaceId, to: PlaceId, legs: [Link]) {
  require every link in links { more.has(link) }
  claim if is_route(links, from, to, legs) { is_route(more, from, to, legs) }

  if legs.last() is some(last) {
    route_remains(links, more, from, last.from, legs[..legs.size - 1])
  }
}
