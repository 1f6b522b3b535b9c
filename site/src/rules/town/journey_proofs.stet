// What a change to the town does to its journeys. This is all for the proofs, and none of it runs.
part of town

spec fn is_no_slower(before: Timetable, after: Timetable, from: PlaceId, to: PlaceId) -> Bool {
  if before.minutes(from, to) is some(earlier) {
    after.minutes(from, to) is some(later) and later <= earlier
  }
}

// Every journey can still be made, and none takes longer.
spec fn lengthens_nothing(before: Timetable, after: Timetable) -> Bool {
  every from in before.ids {
    every to: PlaceId { is_no_slower(before, after, from, to) }
  }
}

// Whether `grown` has all of the town's links and running lines.
spec fn keeps_ways(town: Town, grown: Town) -> Bool {
  town.links.all(link => grown.links.has(link))
    and town.lines.all(line => not line.is_running or grown.lines.has(line))
}

// The page's times come from a timetable, which leaves out the boots and the lines that are off.
// They get no longer if the town gains links or running lines, if the boots go on, or all three.
pub proof fn shown_times_never_lengthen(
  town: Town,
  wore_boots: Bool,
  grown: Town,
  wears_boots: Bool,
  from: PlaceId,
  to: PlaceId,
) {
  require keeps_ways(town, grown)
  require grown.has(from) and (wears_boots or not wore_boots)
  claim is_no_slower(town.timetable(wore_boots), grown.timetable(wears_boots), from, to)

  if town.timetable(wore_boots).journey(from, to) is some(before) {
    journeys.route_remains(
      town.timetable(wore_boots).offered,
      grown.timetable(wears_boots).offered,
      from,
      to,
      before.legs,
    )
  }
}

proof fn growth_lengthens_nothing(town: Town, grown: Town, wears_boots: Bool) {
  require keeps_ways(town, grown) and grown.places == town.places
  claim lengthens_nothing(town.timetable(wears_boots), grown.timetable(wears_boots))

  prove every from in town.timetable(wears_boots).ids {
    every to: PlaceId {
      is_no_slower(town.timetable(wears_boots), grown.timetable(wears_boots), from, to)
    }
  } by {
    shown_times_never_lengthen(town, wears_boots, grown, wears_boots, from, to)
  }
}

// Each leg of an old journey is still offered, or else it was along the link and has a way round.
proof fn matched_link_lengthens_nothing(
  town: Town,
  at: Size,
  minutes: Minutes,
  retimed: Town,
  worn: Bool,
) {
  require at < town.links.size and is_retimed(town, at, minutes, retimed)

  spec before = town.timetable(worn)
  spec after = retimed.timetable(worn)
  spec known = town.links[at]
  claim if retimed.timetable(false).is_as_quick_as(known) { lengthens_nothing(before, after) }

  if retimed.timetable(false).is_as_quick_as(known) {
    shown_times_never_lengthen(retimed, false, retimed, worn, known.from, known.to)
    shown_times_never_lengthen(retimed, false, retimed, worn, known.to, known.from)
    prove every leg in before.offered { after.takes_at_most(leg.from, leg.to, leg.minutes()) } by {
      if not is_along(known, leg) {
        other_leg_remains(town, at, minutes, retimed, worn, leg)
        legs_start_in_town(retimed, worn, leg)
        leg_is_matched(after, leg)
      }
    }

    prove every from in before.ids {
      every to: PlaceId { is_no_slower(before, after, from, to) }
    } by {
      if before.journey(from, to) is some(journey) {
        route_is_matched(after, before.offered, from, to, journey.legs)
      }
    }
  }
}

proof fn other_leg_remains(
  town: Town,
  at: Size,
  minutes: Minutes,
  retimed: Town,
  worn: Bool,
  leg: Leg,
) {
  require at < town.links.size and is_retimed(town, at, minutes, retimed)
  require town.timetable(worn).offered.has(leg) and not is_along(town.links[at], leg)
  claim retimed.timetable(worn).offered.has(leg)
}

proof fn legs_start_in_town(town: Town, worn: Bool, leg: Leg) {
  require town.timetable(worn).offered.has(leg)
  claim town.has(leg.from)

  prove every link in town.links {
    if is_along(link, leg) { town.has(leg.from) }
  }

  prove every line in town.lines {
    if is_ride_on(line, leg) { town.has(leg.from) }
  }
}

// A link that's no slower matches itself. Otherwise the journey between its places is the test.
proof fn harmless_link_is_matched(town: Town, at: Size, minutes: Minutes, retimed: Town) {
  require at < town.links.size and town.links[at].mode != :boots
  require is_retimed(town, at, minutes, retimed)

  spec known = town.links[at]
  spec is_matched = retimed.timetable(false).is_as_quick_as(known)
  claim is_matched or minutes > known.minutes
  claim every other: Town {
    if is_retimed(town, at, minutes, other)
        and lengthens_nothing(town.timetable(false), other.timetable(false)) {
      is_matched
    }
  }

  leg_is_matched(town.timetable(false), along(known))
  leg_is_matched(town.timetable(false), along(known.reversed()))
  leg_is_matched(retimed.timetable(false), along(retimed.links[at]))
  leg_is_matched(retimed.timetable(false), along(retimed.links[at].reversed()))
  prove every other: Town {
    if is_retimed(town, at, minutes, other)
        and lengthens_nothing(town.timetable(false), other.timetable(false)) {
      is_matched
    }
  } by {
    if is_retimed(town, at, minutes, other) {
      shown_times_never_lengthen(other, false, retimed, false, known.from, known.to)
      shown_times_never_lengthen(other, false, retimed, false, known.to, known.from)
    }
  }
}

pub proof fn line_that_is_off_changes_no_time(town: Town, at: Size, bare: Town, wears_boots: Bool) {
  require at < town.lines.size and not town.lines[at].is_running
  require bare.places == town.places and bare.links == town.links
  require bare.lines == town.lines[..at] + town.lines[at + 1..]
  claim every from: PlaceId {
    every to: PlaceId {
      town.timetable(wears_boots).minutes(from, to) == bare.timetable(wears_boots).minutes(from, to)
    }
  }
}

pub proof fn boots_put_places_a_minute_apart(town: Town, pair: Link) {
  require town.links.has(pair) and pair.mode == :boots
  claim town.timetable(true).minutes(pair.from, pair.to) == 1
  claim town.timetable(true).minutes(pair.to, pair.from) == 1

  prove journeys.is_route(town.timetable(true).offered, pair.from, pair.to, [along(pair)])
  prove journeys.is_route(town.timetable(true).offered, pair.to, pair.from, [
    along(pair.reversed()),
  ])
}
