// Lays out and writes the places' names, the rings' minutes and the links' tags.
import browser
import ../map/camera { frame_within }
import ../map/chart { Lens, Mark }
import ../map/plane { Bounds, Point, heading, point, zero }
import ./dial { scale_bar_room }
import ./drawing { Pen, fill, ink, paper, red, serif, trace_box, write }
import ./easel { Easel }
import ./plates { Ground, Plate, Request, arrange }
import ./scene { Scene }
import ./tags { Tag, paint_tag, tags_in }
import ./ways { Way }

const ring_font = "italic bold 14px {serif}"

pub data RingLabel { text: Text, room: Bounds }

pub data Lettering { ring_labels: List<RingLabel>, plates: List<Plate>, tags: List<Tag> }

// The names keep off the rings' minutes, and the links' minutes give way to both.
pub fn lay_out(pen: Pen, scene: Scene, ways: [Way]) -> Lettering {
  (tags, badges) = (tags_in(scene, ways), scene.badges())
  paths = ways.flat_map(way => way.path.map(it => Bounds.around(it, point(3.0, 3.0))))
  ring_labels = label_rings(pen, scene, badges + tags.map(tag => tag.room) + paths)
  ground = Ground {
    size: scene.size,
    markers: scene.markers.keys().map(id => scene.marker(id)),
    marker_radius: scene.marker_radius(),
    controls: scene.controls,
    badges,
    signs: ring_labels.map(it => it.room)
      + tags.filter(tag => not tag.face.gives_way).map(tag => tag.room)
      + [scale_bar_room(pen, scene)].filter_map(it => it),
    tags: tags.map(tag => tag.room),
    paths,
  }

  plates = arrange(scene.chart.marks.values().map(mark => request_for(pen, scene, mark)), ground)
  words = plates.map(it => it.room) + ring_labels.map(it => it.room)
  Lettering { ring_labels, plates, tags: tags.filter(tag => tag.shows_among(words)) }
}

pub fn paint_labels(pen: Pen, scene: Scene, ways: [Way]) {
  lettering = lay_out(pen, scene, ways)
  for plate in lettering.plates {
    if plate.line is some((from, to)) { Easel.paint(pen, :line(from, to)) }
  }

  for tag in lettering.tags { paint_tag(pen, tag) }

  pen.font = ring_font
  for label in lettering.ring_labels { write(pen, label.text, label.room.middle(), red) }
  for plate in lettering.plates.sorted_by(it => (it.is_on_top, it.id)) {
    paint_name(pen, scene, scene.chart.marks[plate.id], plate)
  }
}

// Each ring's label goes in a clear part of it, as nearly in line with the one before as it can.
fn label_rings(pen: Pen, scene: Scene, taken: [Bounds]) -> List<RingLabel> {
  :rings(center) = scene.chart.lens else return []
  middle = scene.marker(center)
  bearings = List.filled_by(72, step => heading(F64(step * 5).to_radians()))
  var bearing = point(0.0, if middle.y > scene.size.y / 2.0 { -1.0 } else { 1.0 })

  // Above all, a label keeps off the others, and away from a place that's offshore, where it would
  // read as that place's time.
  castaways = scene.chart.marks.values().filter(mark => mark.standing == :offshore)
  var barred = castaways.map(mark => Bounds.around(scene.marker(mark.place.id), point(80.0, 80.0)))

  // The names have yet to find room, which they'll want near their markers.
  wanted = scene.markers.keys().map(id => Bounds.around(scene.marker(id), point(110.0, 80.0)))

  var labels = List<RingLabel>()
  pen.font = ring_font
  for minutes in scene.chart.ring_times {
    (text, radius) = ("{minutes} min", scene.pixels_for(minutes))
    size = point(pen.measure_text(text).width + 8.0, 16.0)
    bearing = bearings.min_by(it => {
      at = middle + it * radius
      (
        barred.any(other => not other.is_clear_of(Bounds.around(at, size))),
        clash(scene, Bounds.around(at, point(60.0, 26.0)), taken),
        wanted.count(other => not other.is_clear_of(Bounds.around(at, size))),
        -it.dot(bearing),
      )
    }) else bearing

    room = Bounds.around(middle + bearing * radius, size)
    barred.push(room)
    labels.push(RingLabel { text, room })
  }

  labels
}

fn line_height(scene: Scene) -> F64 { scene.marker_radius().clamp(12.0, 15.0) }
fn name_font(scene: Scene) -> Text { "bold {line_height(scene)}px {serif}" }
fn note_font(scene: Scene) -> Text { "italic {line_height(scene)}px {serif}" }

fn row_size(pen: Pen, scene: Scene, text: Str, font: Str) -> Point {
  pen.font = font
  point(pen.measure_text(text).width + 4.0, line_height(scene) + 1.0)
}

fn request_for(pen: Pen, scene: Scene, mark: Mark) -> Request {
  (id, note) = (mark.place.id, note_for(mark, scene.chart.lens))
  name_size = row_size(pen, scene, mark.place.name, name_font(scene))
  note_size = if note.is_empty() { zero } else { row_size(pen, scene, note, note_font(scene)) }
  Request {
    id,
    marker: scene.marker(id),
    rows: (name_size, note_size),
    is_start: scene.start == id,
    is_offshore: mark.standing == :offshore,
    is_chosen: scene.always_named.has(id),
  }
}

fn paint_name(pen: Pen, scene: Scene, mark: Mark, plate: Plate) {
  // Beside its name, a place gets its own minutes, or else no number at all.
  claim before write(_, text, _, _) {
    text == mark.place.name
      or if mark.standing is :away(minutes) {
        text == "{minutes} min"
      } else {
        text is "" | "cut off" | "no way there"
      }
  }

  claim never uses Easel.paint except [write]

  (room, height) = (plate.room, line_height(scene))
  if plate.is_on_top {
    trace_box(pen, room, 3.0)
    fill(pen, paper)
  }

  first_line = point(room.middle().x, room.low.y + 1.0 + height / 2.0)
  pen.font = name_font(scene)
  write(pen, mark.place.name, first_line, ink)
  pen.font = note_font(scene)
  write(pen, note_for(mark, scene.chart.lens), first_line + point(0.0, height), "#8f2a20")
}

fn note_for(mark: Mark, lens: Lens) -> Text {
  match mark.standing {
    :away(minutes) => "{minutes} min"
    :offshore => if lens is :time(_) { "cut off" } else { "no way there" }
    :ashore | :center => ""
  }
}

// How much of a label would be on top of something else, or out of the frame. Rounding keeps a tie
// from being broken differently in each frame.
fn clash(scene: Scene, room: Bounds, taken: [Bounds]) -> F64 {
  cut_off = room.area() - room.overlap(frame_within(scene.size))
  (taken.sum(other => other.overlap(room)) + 5.0 * cut_off).round()
}
