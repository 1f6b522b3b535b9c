// A line as it's being typed, which needn't keep a line's rules until it's saved.
import colors { rgb }
import unicode
import ./limits { max_lines, max_stops }
import ./line { Line, LineColor, Vehicle, Wait }
import ./link { Minutes, PlaceId }
import ./name { name_in }
import ./refusal { Refusal }
import ./town { Town }

pub data LineDraft {
  name: Text = "",
  mode: Vehicle = :bus,
  color: LineColor,
  wait: Text = "",
  stops: List<PlaceId>,
  hops: List<Text>,
  is_running: Bool = true,
}

// There's one for each line that a map can hold, and none is a link's.
const starting_colors: List<LineColor> = [
  rgb(0xc8, 0x10, 0x2e), rgb(0x00, 0x7a, 0x87), rgb(0x1f, 0x5f, 0xd6), rgb(0xf2, 0xb7, 0x05),
  rgb(0xc2, 0x18, 0x8c), rgb(0x1d, 0xb9, 0x54), rgb(0x6b, 0x3e, 0x1e), rgb(0x4f, 0xb8, 0xf0),
  rgb(0xff, 0x85, 0x33), rgb(0x5f, 0x66, 0x70), rgb(0xf5, 0x8f, 0xb5), rgb(0xa7, 0x8b, 0xfa),
]

// The town has to have two places.
pub fn LineDraft.blank(town: Town) -> LineDraft {
  if town.lines.size >= max_lines { fail Refusal.too_many_lines }
  color = starting_colors.first_where(it => town.lines.all(line => line.color != it))
    else panic("there are more colors than lines")
  LineDraft { color, stops: town.places[..2].map(place => place.id), hops: [""] }
}

pub fn LineDraft.from_line(line: Line) -> LineDraft {
  LineDraft {
    name: line.name,
    mode: line.mode,
    color: line.color,
    wait: "{line.wait}",
    stops: line.stops,
    hops: line.hops.map(hop => Text("{hop}")),
    is_running: line.is_running,
  }
}

fn number_in(typed: Str) -> Int? { unicode.trim(typed).to_int() }

fn minutes_in(typed: Str) -> Minutes? { Minutes.of(try number_in(typed)) }

pub fn LineDraft.to_line(self) -> Line {
  name = name_in(@name)
  number = number_in(@wait) else fail Refusal.bad_wait
  wait = Wait.of(number) else fail Refusal.bad_wait
  var hops = List<Minutes>()
  for at, typed in @hops { hops.push(minutes_in(typed) else fail Refusal.bad_hop(at)) }
  Line(name, @mode, @color, wait, @stops, hops, is_running: @is_running)
}

// The new stop is a place that the line doesn't have yet, if there is one. Its hop is blank.
pub fn LineDraft.insert_stop(edit self, at: Size, town: Town) {
  if @stops.size >= max_stops { fail Refusal.too_many_stops }
  place = town.places.first_where(it => not @stops.has(it.id)) else town.places[0]
  @hops.insert(min(at, @hops.size), "")
  @stops.insert(at, place.id)
}

// The line runs on past the gap, so the hops on either side of it become one.
pub fn LineDraft.remove_stop(edit self, at: Size) {
  require @stops.size >= 2

  is_end = at == 0 or at == @hops.size
  dropped = @hops.remove(min(at, @hops.size - 1))
  _ = @stops.remove(at)
  if not is_end { @hops[at - 1] = joined(@hops[at - 1], dropped) }
}

fn joined(first: Str, second: Str) -> Text {
  if (minutes_in(first), minutes_in(second)) is (some(a), some(b)) { return "{a + b}" }
  if first.is_blank() { second } else { first }
}
