// Charts and scenes for the tests, made as the page makes them.
import ../map/camera { fitted, frame_within }
import ../map/chart { Chart, Lens, framed, sketch_of }
import ../map/layout
import ../map/plane { Point }
import ../paint/scene { Scene }
import ../rules/town { Town }

// Its islets are only moored, and a small canvas shows them further out. To find something on the
// page, use `resting_scene`.
pub fn unframed_chart(town: Town, lens: Lens) -> Chart {
  minute_length = layout.minute_length(sketch_of(town), town.timetable(false))
  Chart(town, town.timetable(true), lens, minute_length)
}

// What a canvas of this size shows once the map is fitted and at rest, with the boots on.
pub fn resting_scene(town: Town, lens: Lens, size: Point) -> Scene {
  minute_length = layout.minute_length(sketch_of(town), town.timetable(false))
  real = framed(Chart(town, town.timetable(false), lens, minute_length), size)
  booted = Chart(town, town.timetable(true), lens, minute_length)
  chart = framed(booted, size, also_in_sight: real.bounds())
  Scene {
    town,
    chart,
    wears_boots: true,
    coast_without_boots: [],
    lit_route: [],
    haloed: [],
    start: none,
    always_named: [],
    size,
    controls: [],
    camera: fitted(chart.bounds().joined(real.bounds()), frame_within(size)),
    pins: chart.marks.map((_, mark) => mark.pin),
    markers: Map.of(chart.marks.values(), mark => (mark.place.id, mark.at)),
  }
}
