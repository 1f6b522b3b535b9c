// Works out where everything comes to rest in each of the three views.
import ../rules/link { PlaceId }
import ../rules/timetable { Timetable }
import ../rules/town { Place, Town }
import ./camera { fitted, frame_within, marker_radius_at }
import ./island { Island }
import ./layout { Layout, MinuteLength }
import ./offshore
import ./plane { Bounds, Disc, Point, average, direction, distance, point, point_at }
import ./radius { is_at_radius, is_on_sheet, kept_on_sheet }
import ./rings
import ./rubber { Pin, warp }

part islets

// Journeys start from some place, unless the town has none.
pub type Lens = sketch | time(start: PlaceId?) | rings(PlaceId)

// Only a place that's on a ring has a time.
pub type Standing = ashore | center | away(minutes: Int) | offshore

// A place's marker is `at` its pin's end, unless it has left the sheet to float offshore.
pub data Mark { place: Place, pin: Pin, at: Point, standing: Standing }

pub data Chart {
  lens: Lens,
  island: Island,
  marks: Map<PlaceId, Mark>,
  ring_times: List<Int> = [],
  minute_length: MinuteLength,
  typical_error: F64? = none,
}

// How near two markers can be and still both show.
const elbow_room = 60.0

pub fn sketch_of(town: Town) -> Layout { Map.of(town.places, it => (it.id, point_at(it.spot))) }

// Whether this is what a view should say about a place.
pub spec fn is_true_standing(
  standing: Standing,
  id: PlaceId,
  times: Timetable,
  lens: Lens,
) -> Bool {
  match lens {
    :sketch => standing == :ashore
    :time(start) => standing == if times.mainland(start).has(id) { :ashore } else { :offshore }
    :rings(center) => match standing {
      :ashore => false
      :center => id == center
      :away(minutes) => id != center and times.minutes(center, id) == minutes
      :offshore => times.minutes(center, id) is none
    }
  }
}

// Each place that has a time is that far from the center, to within a millionth of a minute.
pub spec fn are_on_their_rings(marks: Map<PlaceId, Mark>, minute_length: F64) -> Bool {
  every _, center in marks {
    every _, mark in marks {
      if center.standing == :center and mark.standing is :away(minutes) {
        is_at_radius(mark.at, center.at, F64(minutes), minute_length, 1e-6)
      }
    }
  }
}

// Its offshore places are only moored. `framed` says where they show on a canvas (islets.stet).
pub fn Chart.new(town: Town, times: Timetable, lens: Lens, minute_length: MinuteLength) -> Chart {
  require times.ids == town.places.map(place => place.id)
  claim result.lens == lens and result.minute_length == minute_length
  claim every place in town.places { result.marks.get(place.id)?.place == place }
  claim every id, mark in result.marks { town.has(id) and mark.place.id == id }
  claim every id, mark in result.marks { is_true_standing(mark.standing, id, times, lens) }
  claim are_on_their_rings(result.marks, minute_length)
  claim every _, mark in result.marks {
    if mark.standing == :center { is_on_sheet(mark.at) }
  }

  sketch = sketch_of(town)
  in_minutes = Map.of(town.places, it => (it.id, sketch[it.id] / minute_length))
  var chart = Chart { lens, island: Island(town), marks: Map(), minute_length }
  var goals = Layout()
  match lens {
    :sketch => goals = copy sketch
    :time(start) => {
      stretched =
        layout.stretched(in_minutes, times, times.mainland(start), elbow_room / minute_length)
      for id, at in stretched { goals[id] = at * minute_length }
      prove every id: PlaceId { goals.has(id) == times.mainland(start).has(id) }
      chart.typical_error = layout.typical_error(stretched, times)
    }
    :rings(center) => {
      goals = ring_goals(in_minutes, times, center, sketch[center], minute_length)
      longest = times.ids.filter_map(id => times.minutes(center, id)).max()
      chart.ring_times = rings.ring_times(longest else 0)
    }
  }

  chart.marks = marks_at(goals, town, times, lens)
  prove every id, mark in chart.marks { is_true_standing(mark.standing, id, times, lens) }
  prove are_on_their_rings(chart.marks, minute_length)
  prove every _, mark in chart.marks {
    if mark.standing == :center { is_on_sheet(mark.at) }
  }

  chart.cast_off()
  chart
}

// The map never contradicts the list: another place that has a time from the start isn't offshore.
pub proof fn listed_places_are_ashore(
  standing: Standing,
  id: PlaceId,
  times: Timetable,
  start: PlaceId,
  lens: Lens,
) {
  require lens == :time(start) or lens == :rings(start)
  require is_true_standing(standing, id, times, lens) and times.ids.has(id) and id != start
  claim if times.minutes(start, id) is not none { standing != :offshore }
}

spec fn is_at_time(at: Point, time: Int?, middle: Point, minute_length: F64) -> Bool {
  minutes = time else return false
  if minutes == 0 {
    identical(at, middle)
  } else {
    is_at_radius(at, middle, F64(minutes), minute_length, 1e-6)
  }
}

// The centered layout, at the sheet's scale, with the center at `middle`.
fn ring_goals(
  in_minutes: Layout,
  times: Timetable,
  center: PlaceId,
  middle: Point,
  minute_length: MinuteLength,
) -> Layout {
  require times.ids.has(center)
  proved require is_on_sheet(middle)
  claim every id in times.ids { result.has(id) == (times.minutes(center, id) is not none) }
  claim every id, at in result {
    is_at_time(at, times.minutes(center, id), middle, minute_length)
  }

  placed = rings.centered(in_minutes, times, center, elbow_room / minute_length)
  var goals = Layout()
  for id, at in placed {
    invariant every done, goal in goals {
      is_at_time(goal, times.minutes(center, done), middle, minute_length)
    }

    proof if times.minutes(center, id) is some(minutes) and minutes > 0 {
      kept_on_sheet(at, middle, F64(minutes), minute_length)
    }

    goals[id] = if id == center { middle } else { middle + at * minute_length }
    prove is_at_time(goals[id], times.minutes(center, id), middle, minute_length)
  }

  goals
}

// A place that has no goal goes where the sheet takes it, until it's cast off.
fn marks_at(goals: Layout, town: Town, times: Timetable, lens: Lens) -> Map<PlaceId, Mark> {
  claim every place in town.places { result.get(place.id)?.place == place }
  claim every id, mark in result { town.has(id) and mark.place.id == id }
  claim every id, mark in result {
    if goals.get(id) is some(goal) {
      identical(mark.at, goal) and mark.standing == standing_of(id, times, lens)
    } else {
      mark.standing == :offshore
    }
  }

  sketch = sketch_of(town)
  pins = goals.map((id, to) => Pin { from: sketch[id], to })
  var marks = Map<PlaceId, Mark>()
  for place in town.places {
    from = sketch[place.id]
    to = goals.get(place.id) else warp(pins, from)
    standing = if goals.has(place.id) { standing_of(place.id, times, lens) } else { :offshore }
    marks[place.id] = Mark { place, pin: Pin { from, to }, at: to, standing }
  }

  marks
}

fn standing_of(id: PlaceId, times: Timetable, lens: Lens) -> Standing {
  :rings(center) = lens else return :ashore
  if id == center { :center } else { :away(times.minutes(center, id) else return :offshore) }
}

pub fn Chart.coast(self) -> List<Point> {
  pins = @marks.map((_, mark) => mark.pin)
  @island.coast.map(it => warp(pins, it))
}

// Points all over the land, once it has been stretched.
pub fn Chart.land(self) -> List<Point> {
  pins = @marks.map((_, mark) => mark.pin)
  (@island.coast + @island.mesh).map(it => warp(pins, it)) + pins.map(pin => pin.to)
}

// What has to be in sight: the land, and each marker with some room for its name.
pub fn Chart.bounds(self) -> Bounds {
  room = point(70.0, 70.0)
  Bounds.of(@land() + @marks.values().flat_map(mark => [mark.at - room, mark.at + room]))
}

// The chart while someone pulls one place to `hand`. The land near it follows part of the way.
pub fn Chart.tugged(self, id: PlaceId, hand: Point) -> Chart {
  held = @marks.get(id) else return self
  var pulled = copy self
  for other, mark in @marks {
    is_adrift = mark.standing == :offshore or held.standing == :offshore
    if is_adrift and other != id { continue }
    shift = (hand - held.at) * (-distance(mark.at, held.at) / 220.0).exp()
    pulled.marks[other].at += shift
    if not is_adrift { pulled.marks[other].pin.to += shift }
  }

  pulled
}
