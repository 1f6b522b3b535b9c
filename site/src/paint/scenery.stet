// Paints the rivers, lanes, houses, woods and hills. They're ink on the rubber, and stretch with
// it.
import browser
import ../map/outline { Outline, outlines_in }
import ../map/plane { Point, direction, golden_angle, heading, point, point_at }
import ../rules/town { Brush, Stroke }
import ./drawing { Pen, fill, loop_outline, stroke, trace_loop }
import ./scene { Scene }

// A small picture is a few SVG paths, each with the color that fills it.
data Stamp { layers: List<(Text, Text)>, outlines: List<Outline> }

fn Stamp.new(layers: List<(Text, Text)>) -> Stamp {
  Stamp { layers, outlines: layers.flat_map(((path, _)) => outlines_in(path)) }
}

const trees: List<Stamp> = [
  Stamp([("M0 12V4M0 5C-12 6-11-4-6-5C-7-14 7-14 6-5C11-4 12 6 0 5Z", "#a9bf7d")]),
  Stamp([("M0 13V7M0-14L6-3H3L9 7H-9L-3-3H-6Z", "#83a575")]),
]

const houses: List<Stamp> = [
  Stamp([("M-7-1V8H7V-1ZM0 8V3", "#fbf3dc"), ("M-9-1L0-9L9-1Z", "#d99a7c")]),
  Stamp([("M-9-1V7H9V-1ZM-4 7V3M3 3H5", "#fbf3dc"), ("M-11-1L-7-7H7L11-1Z", "#a9b2b8")]),
]

const hills: List<Stamp> = [
  Stamp([("M-22 9Q-9 3-4-9Q0-16 4-9Q10 4 22 9M3-5L0 1M7 1L4 7", "#e2cf9f")]),
  Stamp([("M-19 7Q-3-17 19 7M5-1L3 4M10 2L8 6", "#e2cf9f")]),
]

// A stamp's line stretches with the sheet, and a ribbon's is in pixels.
const stamp_line = 1.3
const ribbon_line = 1.0

type Look = ribbon(half_width: F64, color: Text, edge: Text) | scattered(List<Stamp>)

table look_of(brush: Brush) -> Look {
  :river  => :ribbon(12.0, "#bcdcd9", "#6f9fa3")
  :lane   => :ribbon(4.0, "#fcf6e4", "#c4ad7f")
  :houses => :scattered(houses)
  :woods  => :scattered(trees)
  :hills  => :scattered(hills)
}

pub fn paint_scenery(pen: Pen, scene: Scene, coast: [Point]) {
  for it in scene.town.strokes.sorted_by(it => Int(it.brush)) {
    points = it.spots.map(point_at)
    if points.is_empty() { continue }
    match look_of(it.brush) {
      :ribbon(half_width, color, edge) => {
        pen.save()
        if it.brush == :river {
          trace_loop(pen, coast)
          pen.clip()
        }

        trace_loop(pen, banks(scene, points, half_width))
        fill(pen, color)
        stroke(pen, edge, ribbon_line)
        pen.restore()
      }
      :scattered(stamps) => for at, dab in points {
        paint_stamp(pen, placing(scene, dab, at), stamps[at % stamps.size])
      }
    }
  }
}

// It's in pixels, and has a line of this width along its outline.
pub data Shape { outline: Outline, line_width: F64 }

// What's painted for a stroke. That includes any part of a river that the sea hides, or one that
// was all at sea could never be erased.
pub fn shapes_of(scene: Scene, drawn: Stroke) -> List<Shape> {
  var shapes = List<Shape>(), points = drawn.spots.map(point_at)
  if points.is_empty() { return shapes }
  match look_of(drawn.brush) {
    :ribbon(half_width, _, _) => shapes.push(Shape {
      outline: loop_outline(banks(scene, points, half_width)),
      line_width: ribbon_line,
    })
    :scattered(stamps) => for at, dab in points {
      Placing { origin, across, down } = placing(scene, dab, at)
      for outline in stamps[at % stamps.size].outlines {
        shapes.push(Shape {
          outline: outline.map(it => origin + across * it.x + down * it.y),
          line_width: stamp_line * max(across.length(), down.length()),
        })
      }
    }
  }

  shapes
}

// A ribbon's two banks are stretched separately, so it widens where the sheet does. It starts
// narrow.
fn banks(scene: Scene, points: [Point], half_width: F64) -> List<Point> {
  var left = List<Point>(), right = List<Point>()
  for at, it in points {
    along = direction(points[min(at + 1, points.size - 1)] - points[max(at - 1, 0)])
    across = along.perpendicular() * min(2.5 + 0.7 * F64(at), half_width)
    left.push(scene.project(it - across))
    right.push(scene.project(it + across))
  }

  left + right.reversed()
}

// The pixel at which a stamp's middle shows, and how far a unit of it goes each way.
data Placing { origin: Point, across: Point, down: Point }

// Each of a stroke's stamps is on a different side of its dab.
fn placing(scene: Scene, dab: Point, position: Int) -> Placing {
  at = dab + heading(F64(position) * golden_angle) * 13.0
  origin = scene.project(at)
  Placing {
    origin,
    across: scene.project(at + point(1.0, 0.0)) - origin,
    down: scene.project(at + point(0.0, 1.0)) - origin,
  }
}

fn paint_stamp(pen: Pen, placed: Placing, stamp: Stamp) {
  Placing { origin, across, down } = placed
  pen.save()
  pen.transform(across.x, across.y, down.x, down.y, origin.x, origin.y)
  pen.stroke_style = "#7d6c4f"
  pen.line_width = stamp_line
  for (layer, color) in stamp.layers {
    path = Path2D(layer)
    pen.fill_style = color
    pen.fill(path)
    pen.stroke(path)
  }

  pen.restore()
}
