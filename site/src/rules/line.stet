// A line is a bus or a train that calls at several places. It runs both ways, and whoever boards it
// waits once, however far they ride.
import colors { Color }
import json { Json }
import ./limits { max_riding, max_stops, max_wait }
import ./link { Link, Minutes, Mode, PlaceId }
import ./name { Name }
import ./refusal { Refusal }

pub type Vehicle = Mode where it is :bus | :train
pub type LineColor = Color where it.alpha() == 255
pub type Wait = Int where 0 <= it <= max_wait

// Each hop has the minutes from the stop at its position to the next.
pub type Line {
  pub readonly name: Name,
  pub readonly mode: Vehicle,
  pub readonly color: LineColor,
  pub readonly wait: Wait,
  pub readonly stops: List<PlaceId>,
  pub readonly hops: List<Minutes>,
  pub readonly is_running: Bool,
}
  claim 2 <= @stops.size <= max_stops and @hops.size == @stops.size - 1
  claim total(@hops) <= max_riding
  // allow(slow-guard): The sizes have been checked above.
  claim are_different(@stops)

pub Line is Json

fn total(hops: [Minutes]) -> Int { hops.sum(hop => Int(hop)) }

fn are_different(stops: [PlaceId]) -> Bool {
  claim result == every later in 0..stops.size {
    every earlier in 0..later { stops[earlier] != stops[later] }
  }

  for at, stop in stops {
    if stops[..at].has(stop) { return false }
  }

  true
}

pub fn Line.new(
  name: Name,
  mode: Vehicle,
  color: LineColor,
  wait: Wait,
  stops: [PlaceId],
  hops: [Minutes],
  is_running: Bool = true,
) -> Line {
  require hops.size == max(stops.size - 1, 0)

  // These numbers check `max_stops` and `max_riding`, so they're written out.
  claim succeeds
    == (2 <= stops.size <= 15 and are_different(stops) and hops.sum(hop => Int(hop)) <= 999)
  claim if succeeds {
    (result.name, result.mode, result.color, result.wait) == (name, mode, color, wait)
      and result.stops == stops
      and result.hops == hops
      and result.is_running == is_running
  }

  if stops.size < 2 { fail Refusal.too_few_stops }
  if stops.size > max_stops { fail Refusal.too_many_stops }
  if not are_different(stops) { fail Refusal.repeated_stop }
  if total(hops) > max_riding { fail Refusal.too_long }
  Line { name, mode, color, wait, stops, hops, is_running }
}

pub fn Line.hop(self, at: Size) -> Link {
  require at < @hops.size
  claim (result.from, result.to) == (@stops[at], @stops[at + 1])
  claim result.mode == @mode and result.minutes == @hops[at]

  Link(@stops[at], @stops[at + 1], @mode, @hops[at])
}

pub fn Line.switched(self, is_running: Bool) -> Line { Line { ..self, is_running } }

// The line once this place has gone from the town. It runs on past the gap, or ends sooner.
pub fn Line.without(self, id: PlaceId) -> Line? {
  spec remaining = @stops.filter(stop => stop != id)
  claim (result is none) == (remaining.size < 2)
  claim if result is some(line) {
    line.stops == remaining
      and (line.name, line.mode, line.color, line.wait) == (@name, @mode, @color, @wait)
      and line.is_running == @is_running
  }

  // Between any two of the stops that are left, the ride takes as long as it did.
  claim if result is some(line) {
    every last in 0..line.stops.size {
      every first in 0..last {
        every on, here in @stops {
          every off, there in @stops {
            if here == line.stops[first] and there == line.stops[last] {
              on < off
                and line.hops[first..last].sum(hop => Int(hop))
                  == @hops[on..off].sum(hop => Int(hop))
            }
          }
        }
      }
    }
  }

  at = @stops.find(id) else return self
  if @stops.size == 2 { return none }
  hops = if at == 0 {
    @hops[1..]
  } else if at == @hops.size {
    @hops[..at - 1]
  } else {
    @hops[..at - 1] + [@hops[at - 1] + @hops[at]] + @hops[at + 1..]
  }

  Line { ..self, stops: @stops[..at] + @stops[at + 1..], hops }
}
