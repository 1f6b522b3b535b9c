// Which view is showing, and the times and the chart that follow from that.
import ../map/chart { Chart, Lens, sketch_of }
import ../map/layout
import ./notebook

pub table View | label: Str {
  sketch       | "Sketch"
  time         | "Time"
}

pub var shown = View.time

pub live times = notebook.town.timetable(true)

// The scale ignores the boots, so that they shrink the town and not the minutes.
pub live real_times = notebook.town.timetable(false)
live minute_length = layout.minute_length(sketch_of(notebook.town), @real_times)

live lens: Lens = match @shown {
  :sketch => :sketch
  :time => :time
}

pub live chart = Chart(notebook.town, @times, @lens, @minute_length)

pub fn show(wanted: View) { @shown = wanted }
