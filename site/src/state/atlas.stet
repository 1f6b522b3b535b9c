// Which view is showing, and the times and the chart that follow from that.
import ../map/chart { Chart, Lens, framed, sketch_of }
import ../map/layout
import ../rules/link { PlaceId }
import ./notebook
import ./stage

pub table View | label: Str | shortcut: Str {
  sketch       | "Sketch"   | "1"
  time         | "Time"     | "2"
  rings        | "Rings"    | "3"
}

pub var shown = View.time
pub var wears_boots = true
var chosen_origin: PlaceId? = none

// The place whose journey is open in the list.
pub var destination: PlaceId? = none

// Where journeys start from. It's none only if there are no places.
pub live origin = notebook.present(@chosen_origin) else notebook.town.places.first()?.id

pub live has_boots = notebook.town.links.any(link => link.mode == :boots)
pub live stopped_lines = notebook.town.lines.filter(line => not line.is_running)

// The times that show, with the boots and the lines as they're switched. Each of the other two
// differs from these only as its name says.
pub live times = notebook.town.timetable(@wears_boots)
pub live times_without_boots = notebook.town.timetable(false)

pub live times_with_every_line = if @stopped_lines.is_empty() {
  @times
} else {
  notebook.town.full_timetable(@wears_boots)
}

// The scale ignores the boots, so that they shrink the town and not the minutes.
live minute_length = layout.minute_length(sketch_of(notebook.town), @times_without_boots)

live lens: Lens = match @shown {
  :sketch => :sketch
  :time => :time(@origin)
  :rings => if @origin is some(id) { :rings(id) } else { :time(none) }
}

live is_imaginary = @has_boots and @wears_boots and @shown != :sketch

// These don't depend on the canvas, so a change of its size doesn't lay the town out again. Their
// islets aren't yet where they'll show.
live unframed = Chart(notebook.town, @times, @lens, @minute_length)

live unframed_without_boots = if @is_imaginary {
  Chart(notebook.town, @times_without_boots, @lens, @minute_length)
} else {
  @unframed
}

live chart_without_boots = framed(@unframed_without_boots, stage.size)

// This is the one that shows.
pub live chart = if @is_imaginary {
  framed(@unframed, stage.size, also_in_sight: @chart_without_boots.bounds())
} else {
  @chart_without_boots
}

pub live coast_without_boots = if @is_imaginary { @chart_without_boots.coast() } else { [] }

// The camera keeps the room that the town has without boots in sight, or it would zoom in and hide
// the shrinking.
pub live in_sight = @chart.bounds().joined(@chart_without_boots.bounds())

pub fn show(wanted: View) {
  @shown = wanted
  stage.refit()
}

// Forgets the choices that were about another town.
pub fn start_over(wanted: View) {
  @chosen_origin = none
  @destination = none
  @wears_boots = true
  show(wanted)
}

// A removed place's id goes to the next new one, which mustn't inherit these choices.
task forget_removed_places {
  restart on notebook.town

  @chosen_origin = notebook.present(@chosen_origin)
  @destination = notebook.present(@destination)
}

pub fn center_on(id: PlaceId) {
  @chosen_origin = id
  @destination = none
  show(:rings)
}

pub fn toggle_rings(id: PlaceId) {
  if @lens == :rings(id) { show(:time) } else { center_on(id) }
}

pub fn toggle_destination(id: PlaceId) {
  @destination = if @destination == id { none } else { id }
}

pub fn wear_boots(is_worn: Bool) { @wears_boots = is_worn }
