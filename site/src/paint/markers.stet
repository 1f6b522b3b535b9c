// Paints a badge for each place.
import ../map/chart { Mark }
import ../map/plane { Disc }
import ./drawing { Pen, fill, highlight, ink, paper, red, stroke_symbol, trace_circle }
import ./easel { Easel }
import ./scene { Scene }
import ./symbols

pub fn paint_markers(pen: Pen, scene: Scene) {
  for mark in scene.chart.marks.values().sorted_by(mark => mark.standing == :center) {
    paint_marker(pen, scene, mark)
  }
}

fn paint_marker(pen: Pen, scene: Scene, mark: Mark) {
  (at, radius) = (scene.marker(mark.place.id), scene.marker_radius())
  is_center = mark.standing == :center
  if scene.haloed.has(mark.place.id) {
    trace_circle(pen, at, radius + 7.0)
    fill(pen, highlight)
  }

  trace_circle(pen, at, radius)
  fill(pen, if is_center { red } else { paper })
  Easel.paint(pen, :circle(Disc { center: at, radius }, ink, 1.8))
  color = if is_center { paper } else { ink }
  stroke_symbol(pen, symbols.outline(mark.place.symbol), at, radius / 15.0, color)
}
