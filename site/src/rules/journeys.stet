// Finds the quickest journeys, and proves that they are. The legs that are `offered` are all those
// that the links and the lines allow.
import ./leg { Leg }
import ./link { PlaceId }

pub data Journey { minutes: Int = 0, boardings: Int = 0, legs: List<Leg> = [] }

// The journeys from one place, by where they end. A place that can't be reached has no entry, so
// there's no time to show for it by mistake.
pub type Journeys = Map<PlaceId, Journey>

pub spec fn total(legs: [Leg]) -> Int { legs.sum(leg => Int(leg.moving) + (leg.ride?.wait else 0)) }

pub spec fn rides_in(legs: [Leg]) -> Int { legs.count(leg => leg.ride is not none) }

// Whether someone could get from one place to the other by taking these legs in order.
pub spec fn is_route(offered: [Leg], from: PlaceId, to: PlaceId, legs: [Leg]) -> Bool {
  last = legs.last() else return from == to
  last.to == to and offered.has(last) and is_route(offered, from, last.from, legs[..legs.size - 1])
}

// Each journey is a route, and takes the sum of its legs' minutes.
pub spec fn are_real(offered: [Leg], from: PlaceId, found: Journeys) -> Bool {
  every to, journey in found {
    is_route(offered, from, to, journey.legs)
      and journey.minutes == total(journey.legs)
      and journey.boardings == rides_in(journey.legs)
  }
}

// No route is quicker than these journeys, or as quick with fewer boardings, or gets to a place
// that they don't.
pub spec fn are_unbeaten(offered: [Leg], from: PlaceId, found: Journeys) -> Bool {
  every to: PlaceId {
    every legs: [Leg] {
      if is_route(offered, from, to, legs) { is_as_good(found, to, total(legs), rides_in(legs)) }
    }
  }
}

spec fn is_as_good(found: Journeys, to: PlaceId, minutes: Int, boardings: Int) -> Bool {
  found.get(to) is some(journey) and (journey.minutes, journey.boardings) <= (minutes, boardings)
}

spec fn is_no_shortcut(found: Journeys, leg: Leg) -> Bool {
  if found.get(leg.from) is some(start) {
    is_as_good(found, leg.to, start.minutes + leg.minutes(), start.boardings + leg.boardings())
  }
}

pub spec fn are_settled(offered: [Leg], found: Journeys) -> Bool {
  every leg in offered { is_no_shortcut(found, leg) }
}

// Each improvement reaches a new place, or takes some minutes or else a boarding off a journey.
spec fn work_left(found: Journeys) -> (Int, Int, Int) {
  (
    Int.max_value() - found.size,
    found.values().sum(journey => journey.minutes),
    found.values().sum(journey => journey.boardings),
  )
}

// This is Bellman and Ford's method: try every leg, until none of them helps.
pub fn quickest(offered: [Leg], from: PlaceId) -> Journeys {
  claim are_real(offered, from, result)
  claim are_unbeaten(offered, from, result)
  claim are_settled(offered, result)
  claim terminates

  var found = Journeys()
  found[from] = Journey {}
  loop {
    invariant are_real(offered, from, found) and is_as_good(found, from, 0, 0)
    invariant every _, journey in found { journey.minutes >= 0 and journey.boardings >= 0 }
    decreases (work_left(found).0, work_left(found).1, work_left(found).2)

    spec before = work_left(found)
    var has_improved = false
    for at, leg in offered {
      invariant are_real(offered, from, found) and is_as_good(found, from, 0, 0)
      invariant has_improved or are_settled(offered[..at], found)
      invariant every _, journey in found { journey.minutes >= 0 and journey.boardings >= 0 }
      invariant if has_improved { work_left(found) < before } else { work_left(found) == before }

      if improve(edit found, leg) { has_improved = true }
    }

    prove work_left(found).0 >= 0 and work_left(found).1 >= 0 and work_left(found).2 >= 0
    if not has_improved {
      proof settled_is_unbeaten(offered, from, found)
      return found
    }
  }
}

// Takes this leg if it's the best way yet to its far end, and says whether it did.
fn improve(edit found: Journeys, leg: Leg) -> Bool {
  start = found.get(leg.from) else return false
  minutes = start.minutes + leg.minutes()
  boardings = start.boardings + leg.boardings()
  if found.get(leg.to) is some(best) {
    if best.minutes < minutes { return false }
    if best.minutes == minutes and best.boardings <= boardings { return false }
  }

  found[leg.to] = Journey { minutes, boardings, legs: start.legs + [leg] }
  true
}

proof fn settled_is_unbeaten(offered: [Leg], from: PlaceId, found: Journeys) {
  require are_settled(offered, found) and is_as_good(found, from, 0, 0)
  claim are_unbeaten(offered, from, found)

  prove every to: PlaceId {
    every legs: [Leg] {
      if is_route(offered, from, to, legs) { is_as_good(found, to, total(legs), rides_in(legs)) }
    }
  } by {
    settled_beats(offered, from, found, to, legs)
  }
}

// By induction on the route: its last leg is no shortcut, and nor is the part before that.
proof fn settled_beats(offered: [Leg], from: PlaceId, found: Journeys, to: PlaceId, legs: [Leg]) {
  require are_settled(offered, found) and is_as_good(found, from, 0, 0)
  claim if is_route(offered, from, to, legs) { is_as_good(found, to, total(legs), rides_in(legs)) }

  if legs.last() is some(last) {
    settled_beats(offered, from, found, last.from, legs[..legs.size - 1])
  }
}

pub proof fn route_remains(offered: [Leg], more: [Leg], from: PlaceId, to: PlaceId, legs: [Leg]) {
  require every leg in offered { more.has(leg) }
  claim if is_route(offered, from, to, legs) { is_route(more, from, to, legs) }

  if legs.last() is some(last) {
    route_remains(offered, more, from, last.from, legs[..legs.size - 1])
  }
}
