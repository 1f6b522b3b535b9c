// The canvas's pen, with the few shapes that everything else is drawn from.
import browser
import colors { Color }
import math { tau }
import ../map/outline { Outline, add_bend }
import ../map/plane { Bounds, Point, point }
import ./easel { Caption, Easel }

pub type Pen = CanvasRenderingContext2D

pub const ink = "#3b2f26"
pub const paper = "#fffaec"
pub const sand = "#f3e6c4"
pub const red = "#b5382c"

pub const highlight = "rgb(255 205 70 / 0.8)"

pub const serif =
  `"Iowan Old Style", "Palatino Linotype", Palatino, Georgia, "Liberation Serif", serif`

pub fn parse_color(hex: Str) -> Color { colors.parse(hex) else panic("{hex} is no color") }

// The same color, at an opacity from 0 to 1.
pub fn see_through(hex: Str, opacity: F64) -> Text {
  color = parse_color(hex)
  "rgb({color.red()} {color.green()} {color.blue()} / {opacity})"
}

pub fn trace_circle(pen: Pen, center: Point, radius: F64) {
  pen.begin_path()
  pen.arc(center.x, center.y, radius, 0, tau)
}

pub fn trace_box(pen: Pen, box: Bounds, rounding: F64) {
  pen.begin_path()
  pen.round_rect(box.low.x, box.low.y, box.size().x, box.size().y, rounding)
}

pub fn trace_curve(pen: Pen, points: [Point]) {
  pen.begin_path()
  add_curve(pen, points)
}

pub fn trace_loop(pen: Pen, points: [Point]) {
  pen.begin_path()
  add_loop(pen, points)
}

// A smooth line from the first point to the last, which rounds off the ones between.
fn add_curve(pen: Pen, points: [Point]) {
  for at, it in points {
    if at == 0 { pen.move_to(it.x, it.y) }
    end = if points.get(at + 1) is some(next) { it.mix(next, 0.5) } else { it }
    pen.quadratic_curve_to(it.x, it.y, end.x, end.y)
  }
}

pub fn add_loop(pen: Pen, points: [Point]) {
  seam = points[0].mix(points[points.size - 1], 0.5)
  add_curve(pen, [seam] + points + [seam])
  pen.close_path()
}

// Where the smooth line of such a loop goes.
pub fn loop_outline(points: [Point]) -> Outline {
  var traced: Outline = [points[0].mix(points[points.size - 1], 0.5)]
  for at, it in points {
    add_bend(edit traced, [it, it.mix(points[(at + 1) % points.size], 0.5)])
  }

  traced
}

pub fn fill(pen: Pen, color: Str) {
  pen.fill_style = color
  pen.fill()
}

pub fn stroke(pen: Pen, color: Str, width: F64, dashes: [F64] = []) {
  pen.stroke_style = color
  pen.line_width = width
  pen.set_line_dash(dashes)
  pen.stroke()
  pen.set_line_dash(List<F64>())
}

pub fn stroke_symbol(pen: Pen, outline: Str, at: Point, scale: F64, color: Str) {
  pen.save()
  pen.translate(at.x, at.y)
  pen.scale(scale, scale)
  pen.stroke_style = color
  pen.line_width = 1.5
  pen.stroke(Path2D(outline))
  pen.restore()
}

const text_edge = see_through(paper, 0.92)

// Writes in the pen's font, with a pale edge that sets the text off from what's under it.
pub fn write(pen: Pen, text: Str, at: Point, color: Str) {
  pen.stroke_style = text_edge
  pen.line_width = 5
  pen.stroke_text(text, at.x, at.y)
  write_plainly(pen, text, at, color)
}

pub fn write_plainly(pen: Pen, text: Str, at: Point, color: Str) {
  Easel.paint(pen, :caption(Caption { text, at, color, extent: extent_of(pen, text, at) }))
}

fn extent_of(pen: Pen, text: Str, at: Point) -> Bounds {
  it = pen.measure_text(text)
  Bounds {
    low: at - point(it.actual_bounding_box_left, it.actual_bounding_box_ascent),
    high: at + point(it.actual_bounding_box_right, it.actual_bounding_box_descent),
  }
}
