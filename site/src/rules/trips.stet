// The list of journeys from one place.
import ./journeys { Journey }
import ./link { PlaceId }
import ./timetable { Timetable }

pub data Trip { key to: PlaceId, journey: Journey? }

spec fn comes_no_later(first: Trip, second: Trip) -> Bool {
  (first.journey?.minutes else Int.max_value()) <= (second.journey?.minutes else Int.max_value())
}

// Every other place, nearest first, and then those that can't be reached.
pub fn trips_from(times: Timetable, origin: PlaceId) -> List<Trip> {
  claim every trip in result { trip.journey == times.journey(origin, trip.to) }
  claim every id in times.ids { id == origin or result.any(trip => trip.to == id) }
  claim result.size == times.ids.count(id => id != origin)
  claim every at in 1..result.size { comes_no_later(result[at - 1], result[at]) }

  var trips = List<Trip>()
  for to in times.ids {
    if to != origin { trips.push(Trip { to, journey: times.journey(origin, to) }) }
  }

  trips.sort_by(trip => trip.journey?.minutes else Int.max_value())
  trips
}

// How much slower a journey is than usual, if it can be made and is slower at all.
pub fn delay(times: Timetable, usual: Timetable, from: PlaceId, to: PlaceId) -> Int? {
  claim match (times.minutes(from, to), usual.minutes(from, to)) {
    (some(now), some(before)) if now > before => result is some(extra) and before + extra == now
    else => result is none
  }

  extra = (try times.minutes(from, to)) - (try usual.minutes(from, to))
  if extra > 0 { extra } else { none }
}
