// Writes the places' names and the links' minutes, where they cover as little as they can.
import browser
import ../map/chart { Lens, Mark }
import ../map/plane { Bounds, Point, heading, point }
import ./drawing {
  Pen, fill, ink, paper, red, serif, stroke, stroke_symbol, trace_circle, write, write_plainly,
}
import ./easel { Easel }
import ./scene { Scene, frame_within }
import ./symbols
import ./tags { Tag, boot_radius, tags_in }
import ./ways { Way, color_of }

pub fn paint_labels(pen: Pen, scene: Scene, ways: [Way]) {
  var taken = scene.badges()
  for tag in tags_in(scene, ways) {
    taken.push(tag.room)
    if tag.way.link.mode == :boots { paint_boot(pen, tag.way) } else { paint_minutes(pen, tag) }
  }

  for way in ways {
    taken += way.path.map(it => Bounds.around(it, point(3.0, 3.0)))
  }

  for _, mark in scene.chart.marks { paint_name(pen, scene, mark, edit taken) }
  paint_ring_times(pen, scene, taken)
}

// Each ring's label goes in a clear part of it, as nearly in line with the one before as it can.
fn paint_ring_times(pen: Pen, scene: Scene, taken: [Bounds]) {
  :rings(center) = scene.chart.lens else return
  middle = scene.marker(center)
  bearings = List.filled_by(72, step => heading(F64(step * 5).to_radians()))
  var bearing = point(0.0, if middle.y > scene.size.y / 2.0 { -1.0 } else { 1.0 })

  // Above all, a label keeps off the others, and away from a place that's offshore, where it would
  // read as that place's time.
  castaways = scene.chart.marks.values().filter(mark => mark.standing == :offshore)
  var barred = castaways.map(mark => Bounds.around(scene.marker(mark.place.id), point(80.0, 80.0)))

  pen.font = "italic bold 14px {serif}"
  for minutes in scene.chart.ring_times {
    (text, radius) = ("{minutes} min", scene.pixels_for(minutes))
    size = point(pen.measure_text(text).width + 8.0, 16.0)
    bearing = bearings.min_by(it => {
      at = middle + it * radius
      (
        barred.any(other => other.overlap(Bounds.around(at, size)) > 0.0),
        clash(scene, Bounds.around(at, point(60.0, 26.0)), taken),
        -it.dot(bearing),
      )
    }) else bearing

    barred.push(Bounds.around(middle + bearing * radius, size))
    write(pen, text, middle + bearing * radius, red)
  }
}

fn paint_boot(pen: Pen, way: Way) {
  trace_circle(pen, way.middle(), boot_radius)
  fill(pen, color_of(:boots))
  stroke(pen, paper, 1.5)
  stroke_symbol(pen, symbols.boot, way.middle(), 0.85, paper)
}

fn paint_minutes(pen: Pen, tag: Tag) {
  claim before write_plainly(_, written, _, _) { written.to_int() == tag.way.link.minutes }
  claim never uses Easel.paint except [write_plainly]

  (way, room) = (tag.way, tag.room)
  pen.begin_path()
  pen.round_rect(room.low.x, room.low.y, room.size().x, room.size().y, 8.5)
  fill(pen, color_of(way.link.mode))
  stroke(pen, paper, 1.2)
  pen.font = "bold 11px system-ui, sans-serif"
  write_plainly(pen, "{way.link.minutes}", way.middle() + point(0.0, 0.5), paper)
}

fn paint_name(pen: Pen, scene: Scene, mark: Mark, edit taken: List<Bounds>) {
  // Beside its name, a place gets its own minutes, or else no number at all.
  claim before write(_, text, _, _) {
    text == mark.place.name
      or if mark.standing is :away(minutes) {
        text == "{minutes} min"
      } else {
        text is "" | "cut off" | "no way there"
      }
  }

  claim never uses Easel.paint except [write]

  height = scene.marker_radius().clamp(12.0, 15.0)
  (name_font, note_font) = ("bold {height}px {serif}", "italic {height}px {serif}")
  note = note_for(mark, scene.chart.lens)
  pen.font = note_font
  note_width = pen.measure_text(note).width
  pen.font = name_font
  lines = if note.is_empty() { 1.0 } else { 2.0 }
  size = point(max(pen.measure_text(mark.place.name).width, note_width) + 4.0, lines * height)
  room = best_room(scene, scene.marker(mark.place.id), size, taken)
  taken.push(room)
  first_line = point(room.middle().x, room.low.y + height / 2.0)
  write(pen, mark.place.name, first_line, ink)
  pen.font = note_font
  write(pen, note, first_line + point(0.0, height), "#8f2a20")
}

fn note_for(mark: Mark, lens: Lens) -> Text {
  match mark.standing {
    :away(minutes) => "{minutes} min"
    :offshore => if lens is :time(_) { "cut off" } else { "no way there" }
    :ashore | :center => ""
  }
}

// The sides of a marker on which its name may go, best first.
const sides = [
  (0.0, 1.0), (0.0, -1.0), (1.0, 0.0), (-1.0, 0.0), (0.9, 0.9), (-0.9, 0.9), (0.9, -0.9),
  (-0.9, -0.9),
]

fn best_room(scene: Scene, marker: Point, size: Point, taken: [Bounds]) -> Bounds {
  reach = size / 2.0 + point(1.0, 1.0) * (scene.marker_radius() + 4.0)
  rooms = sides.map(((x, y)) => Bounds.around(marker + reach.times(point(x, y)), size))
  rooms.min_by(room => clash(scene, room, taken)) else rooms[0]
}

// How much of a label would be on top of something else, or out of the frame. Rounding keeps a tie
// from being broken differently in each frame.
fn clash(scene: Scene, room: Bounds, taken: [Bounds]) -> F64 {
  cut_off = room.overlap(room) - room.overlap(frame_within(scene.size))
  (taken.sum(other => other.overlap(room)) + 5.0 * cut_off).round()
}
