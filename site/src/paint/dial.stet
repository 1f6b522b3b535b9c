// Paints what the map is measured by: rings of time, or a scale bar.
import browser
import ../map/plane { Bounds, Disc, point }
import ../rules/link { PlaceId }
import ./drawing { Pen, fill, ink, paper, red, see_through, serif, trace_circle, write_plainly }
import ./easel { Easel }
import ./scene { Scene }

const ring_color = see_through(red, 0.75)

pub fn paint_dial(pen: Pen, scene: Scene) {
  if scene.chart.lens is :rings(center) { paint_rings(pen, scene, center) }
  if scale_bar(scene) is some(bar) { paint_scale_bar(pen, bar) }
}

fn paint_rings(pen: Pen, scene: Scene, center: PlaceId) {
  middle = scene.marker(center)
  radii = scene.chart.ring_times.map(minutes => scene.pixels_for(minutes))
  if radii.last() is some(outermost) {
    trace_circle(pen, middle, outermost)
    fill(pen, "rgb(255 252 240 / 0.14)")
  }

  for radius in radii {
    Easel.paint(pen, :circle(Disc { center: middle, radius }, ring_color, 1.5))
  }
}

// In seconds. On the widest sheet, zoomed right in, even one second is longer than the bar may be.
const bar_spans = [
  0.001, 0.002, 0.005, 0.01, 0.02, 0.05, 0.1, 0.2, 0.5, 1.0, 2.0, 5.0, 10.0, 15.0, 30.0, 60.0,
  120.0, 300.0, 600.0, 900.0, 1800.0, 3600.0, 7200.0, 18_000.0, 36_000.0, 72_000.0,
]

const bar_corner = point(18.0, 92.0)
const bar_font = "italic 15px {serif}"

data ScaleBar { label: Text, length: F64 }

fn scale_bar(scene: Scene) -> ScaleBar? {
  if scene.chart.lens is not :time(_) or scene.chart.typical_error is none { return none }
  (second, longest) = (scene.pixels_for(1) / 60.0, min(150.0, scene.size.x / 4.0))
  seconds = bar_spans.last_where(it => it * second <= longest) else bar_spans[0]
  span: Text = if seconds < 60.0 { "{seconds} sec" } else { "{seconds / 60.0} min" }
  ScaleBar { label: "about {span}", length: seconds * second }
}

// The room that the bar and its label take up, if they show.
pub fn scale_bar_room(pen: Pen, scene: Scene) -> Bounds? {
  bar = try scale_bar(scene)
  pen.font = bar_font
  width = max(bar.length, pen.measure_text(bar.label).width)
  Bounds { low: bar_corner - point(2.0, 22.0), high: bar_corner + point(width + 2.0, 8.0) }
}

fn paint_scale_bar(pen: Pen, bar: ScaleBar) {
  width = bar.length / 5.0
  for at in 0..5 {
    color = if at % 2 == 0 { ink } else { paper }
    Easel.paint(pen, :block(bar_corner + point(F64(at) * width, 0.0), point(width, 6.0), color))
  }

  pen.save()
  pen.font = bar_font
  pen.text_align = :left
  write_plainly(pen, bar.label, bar_corner - point(0.0, 12.0), ink)
  pen.restore()
}
