// Which view is showing, and the times and the chart that follow from that.
import ../map/chart { Chart, Lens, sketch_of }
import ../map/layout
import ../rules/link { PlaceId }
import ./notebook
import ./stage

pub table View | label: Str {
  sketch       | "Sketch"
  time         | "Time"
  rings        | "Rings"
}

pub var shown = View.time
var chosen_origin: PlaceId? = none

// Where journeys start from. It's none only if there are no places.
pub live origin = notebook.present(@chosen_origin) else notebook.town.places.first()?.id

pub live times = notebook.town.timetable(true)

// The scale ignores the boots, so that they shrink the town and not the minutes.
pub live real_times = notebook.town.timetable(false)
live minute_length = layout.minute_length(sketch_of(notebook.town), @real_times)

live lens: Lens = match @shown {
  :sketch => :sketch
  :time => :time
  :rings => if @origin is some(id) { :rings(id) } else { :time }
}

pub live chart = Chart(notebook.town, @times, @lens, @minute_length)

pub fn show(wanted: View) {
  @shown = wanted
  stage.refit()
}

pub fn center_on(id: PlaceId) {
  @chosen_origin = id
  show(:rings)
}

pub fn toggle_rings(id: PlaceId) {
  if @lens == :rings(id) { show(:time) } else { center_on(id) }
}
