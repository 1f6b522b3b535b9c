// Everything that a time can be read from goes onto the canvas through this port. A test can't read
// words from pixels, so it takes the canvas's place here.
import browser
import ../map/plane { Bounds, Disc, Point }
import ./drawing { Pen, fill, ink, paper, stroke, trace_circle, trace_curve }

// `extent` is the part of the canvas that its letters cover.
pub data Caption { text: Text, at: Point, color: Text, extent: Bounds }

// A background covers all that came before it, so each frame starts with one.
pub type Figure =
  | background(size: Point, color: Text)
  | circle(Disc, color: Text, line_width: F64)
  | block(corner: Point, size: Point, color: Text)
  | line(from: Point, to: Point)
  | caption(Caption)

pub port Easel {
  paint(pen: Pen, figure: Figure)
}

pub data CanvasEasel {}

pub CanvasEasel is Easel {
  fn paint(self, pen: Pen, figure: Figure) {
    match figure {
      :background(size, color) => {
        pen.fill_style = color
        pen.fill_rect(0, 0, size.x, size.y)
      }
      :circle(disc, color, line_width) => {
        trace_circle(pen, disc.center, disc.radius)
        stroke(pen, color, line_width)
      }
      :block(corner, size, color) => {
        pen.begin_path()
        pen.rect(corner.x, corner.y, size.x, size.y)
        fill(pen, color)
        stroke(pen, ink, 1.0)
      }
      :line(from, to) => {
        trace_curve(pen, [from, to])
        stroke(pen, paper, 3.6)
        stroke(pen, ink, 1.3)
      }
      :caption(it) => {
        pen.fill_style = it.color
        pen.fill_text(it.text, it.at.x, it.at.y)
      }
    }
  }
}
