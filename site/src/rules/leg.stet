// A leg is one part of a journey: a link, or a ride on a line from boarding to getting off.
import ./line { Line, LineColor, Wait }
import ./link { Link, Minutes, Mode, PlaceId }
import ./name { Name }

// `on` and `off` are positions among the line's stops.
pub data Ride { line: Name, color: LineColor, wait: Wait, on: Size, off: Size }

// `moving` has the minutes that aren't spent waiting.
pub data Leg { from: PlaceId, to: PlaceId, mode: Mode, moving: Minutes, ride: Ride? = none }

pub fn Ride.stops(self) -> Int { (@off - @on).abs() }

pub fn Leg.minutes(self) -> Int { (@ride?.wait else 0) + @moving }

pub fn Leg.boardings(self) -> Int {
  if @ride is none { 0 } else { 1 }
}

// Whether it's aboard this line for the hop at this position.
pub fn Leg.rides(self, line: Line, hop: Size) -> Bool {
  ride = @ride else return false
  ride.line == line.name and min(ride.on, ride.off) <= hop < max(ride.on, ride.off)
}

pub fn along(link: Link) -> Leg {
  Leg { from: link.from, to: link.to, mode: link.mode, moving: link.minutes }
}

// The link's own minutes, in either direction, with no wait.
pub spec fn is_along(link: Link, leg: Leg) -> Bool {
  leg.ride is none
    and (leg.mode, leg.moving) == (link.mode, link.minutes)
    and ((leg.from, leg.to) == (link.from, link.to) or (leg.from, leg.to) == (link.to, link.from))
}

// The line's wait once, and then each hop between two of its stops, in either direction.
pub spec fn is_ride_on(line: Line, leg: Leg) -> Bool {
  leg.ride is some(ride)
    and (ride.line, ride.color, ride.wait, leg.mode)
      == (line.name, line.color, line.wait, line.mode)
    and ride.on != ride.off
    and line.stops.get(ride.on) == leg.from
    and line.stops.get(ride.off) == leg.to
    and leg.moving == line.hops[min(ride.on, ride.off)..max(ride.on, ride.off)].sum(hop => Int(hop))
}

pub spec fn is_offered(links: [Link], lines: [Line], leg: Leg) -> Bool {
  links.any(link => is_along(link, leg)) or lines.any(line => is_ride_on(line, leg))
}

// Every leg that a journey could take. A ride has its wait in it, so the search needn't know what a
// traveler is aboard.
pub fn legs_of(links: [Link], lines: [Line]) -> List<Leg> {
  claim every leg: Leg { result.has(leg) == is_offered(links, lines, leg) }

  links.flat_map(link => [along(link), along(link.reversed())]) + lines.flat_map(rides_on)
}

fn rides_on(line: Line) -> List<Leg> {
  claim every leg: Leg { result.has(leg) == is_ride_on(line, leg) }

  var rides = List<Leg>()
  for on in 0..line.stops.size {
    for off in 0..line.stops.size {
      invariant every leg: Leg {
        rides.has(leg)
          == (is_ride_on(line, leg) and leg.ride is some(ride) and (ride.on, ride.off) < (on, off))
      }

      if on != off { rides.push(ride_between(line, on, off)) }
    }
  }

  rides
}

fn ride_between(line: Line, on: Size, off: Size) -> Leg {
  Leg {
    from: line.stops[on],
    to: line.stops[off],
    mode: line.mode,
    moving: line.hops[min(on, off)..max(on, off)].sum(hop => Int(hop)),
    ride: Ride { line: line.name, color: line.color, wait: line.wait, on, off },
  }
}
