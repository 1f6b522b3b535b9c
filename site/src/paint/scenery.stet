// Paints the rivers, lanes, houses, woods and hills. They're ink on the rubber, and stretch with
// it.
import browser
import ../map/plane { Point, direction, golden_angle, heading, point, point_at }
import ../rules/town { Stroke }
import ./drawing { Pen, fill, stroke, trace_curve, trace_loop }
import ./scene { Scene }

// A small picture is a few SVG paths, each with the color that fills it.
type Stamp = List<(Text, Text)>

const trees: List<Stamp> = [
  [("M0 12V4M0 5C-12 6-11-4-6-5C-7-14 7-14 6-5C11-4 12 6 0 5Z", "#a9bf7d")],
  [("M0 13V7M0-14L6-3H3L9 7H-9L-3-3H-6Z", "#83a575")],
]

const houses: List<Stamp> = [
  [("M-7-1V8H7V-1ZM0 8V3", "#fbf3dc"), ("M-9-1L0-9L9-1Z", "#d99a7c")],
  [("M-9-1V7H9V-1ZM-4 7V3M3 3H5", "#fbf3dc"), ("M-11-1L-7-7H7L11-1Z", "#a9b2b8")],
]

const hills: List<Stamp> = [
  [("M-22 9Q-9 3-4-9Q0-16 4-9Q10 4 22 9M3-5L0 1M7 1L4 7", "#e2cf9f")],
  [("M-19 7Q-3-17 19 7M5-1L3 4M10 2L8 6", "#e2cf9f")],
]

pub fn paint_scenery(pen: Pen, scene: Scene, coast: [Point]) {
  for it in scene.town.strokes.sorted_by(it => Int(it.brush)) {
    points = it.spots.map(point_at)
    match it.brush {
      :river => paint_river(pen, scene, points, coast)
      :lane => paint_ribbon(pen, scene, points, 4.0, "#fcf6e4", "#c4ad7f")
      :houses => scatter(pen, scene, points, houses)
      :woods => scatter(pen, scene, points, trees)
      :hills => scatter(pen, scene, points, hills)
    }
  }
}

fn paint_river(pen: Pen, scene: Scene, points: [Point], coast: [Point]) {
  pen.save()
  trace_loop(pen, coast)
  pen.clip()
  paint_ribbon(pen, scene, points, 12.0, "#bcdcd9", "#6f9fa3")
  pen.restore()
}

// Its two banks are stretched separately, so it widens where the sheet does. It starts narrow.
fn paint_ribbon(pen: Pen, scene: Scene, points: [Point], half_width: F64, color: Str, edge: Str) {
  if points.is_empty() { return }
  var left = List<Point>(), right = List<Point>()
  for at, it in points {
    along = direction(points[min(at + 1, points.size - 1)] - points[max(at - 1, 0)])
    across = along.perpendicular() * min(2.5 + 0.7 * F64(at), half_width)
    left.push(scene.project(it - across))
    right.push(scene.project(it + across))
  }

  trace_loop(pen, left + right.reversed())
  fill(pen, color)
  stroke(pen, edge, 1.0)
}

fn scatter(pen: Pen, scene: Scene, points: [Point], stamps: [Stamp]) {
  for at, it in points {
    paint_stamp(pen, scene, it + heading(F64(at) * golden_angle) * 13.0, stamps[at % stamps.size])
  }
}

fn paint_stamp(pen: Pen, scene: Scene, at: Point, stamp: Stamp) {
  origin = scene.project(at)
  across = scene.project(at + point(1.0, 0.0)) - origin
  down = scene.project(at + point(0.0, 1.0)) - origin
  pen.save()
  pen.transform(across.x, across.y, down.x, down.y, origin.x, origin.y)
  pen.stroke_style = "#7d6c4f"
  pen.line_width = 1.3
  for (outline, color) in stamp {
    path = Path2D(outline)
    pen.fill_style = color
    pen.fill(path)
    pen.stroke(path)
  }

  pen.restore()
}
