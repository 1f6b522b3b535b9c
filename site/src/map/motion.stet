// Carries everything from one chart to the next on springs, which is what makes it feel like
// rubber.
import ../rules/link { PlaceId }
import ./chart { Chart, Mark }
import ./plane { Point, distance, zero }

data Spring { at: Point, velocity: Point = zero }

// A marker and its pin move as one, except while the place is on its way to or from the sea.
data Body { drawn_at: Point, pin: Spring, marker: Spring }

pub type Motion { bodies: Map<PlaceId, Body> = Map() }

const pull = 42.0
const drag = 7.0
const longest_step = 0.008

pub fn Motion.new() -> Motion { Motion {} }

pub fn Motion.pin(self, mark: Mark) -> Point { @body(mark).pin.at }
pub fn Motion.marker(self, mark: Mark) -> Point { @body(mark).marker.at }

// A place that's new, or has been redrawn, starts from its spot on the sketch. So one that's being
// dragged stays under the pointer.
fn Motion.body(self, mark: Mark) -> Body {
  at = mark.pin.from
  if @bodies.get(mark.place.id) is some(body) and body.drawn_at == at { return body }
  Body { drawn_at: at, pin: Spring { at }, marker: Spring { at } }
}

pub fn Motion.is_at_rest(self, chart: Chart) -> Bool {
  // The picture stops only when every marker is exactly where the chart has it.
  claim if result {
    every _, mark in chart.marks { @marker(mark) == mark.at }
  }

  chart.marks.all((_, mark) => @body(mark) == at_rest(mark))
}

fn at_rest(mark: Mark) -> Body {
  Body { drawn_at: mark.pin.from, pin: Spring { at: mark.pin.to }, marker: Spring { at: mark.at } }
}

pub fn Motion.finish(edit self, chart: Chart) {
  @bodies = Map.of(chart.marks.values(), mark => (mark.place.id, at_rest(mark)))
}

pub fn Motion.advance(edit self, chart: Chart, seconds: F64) {
  var moved = Map<PlaceId, Body>()
  for id, mark in chart.marks {
    var body = @body(mark)
    body.pin.advance(mark.pin.to, seconds)
    body.marker.advance(mark.at, seconds)
    moved[id] = body
  }

  @bodies = moved
}

fn Spring.advance(edit self, goal: Point, seconds: F64) {
  steps = (seconds / longest_step).ceil().to_int_clamped(1, 1000)
  step = seconds / F64(steps)
  for _ in 0..steps {
    @velocity += ((goal - @at) * pull - @velocity * drag) * step
    @at += @velocity * step
  }

  // A spring never quite stops by itself, and a place has to end exactly on its ring.
  if distance(@at, goal) < 0.2 and @velocity.length() < 2.0 { self = Spring { at: goal } }
}
