// Paints what the map is measured by: rings of time, or a scale bar.
import browser
import ../map/plane { point }
import ../rules/link { PlaceId }
import ./drawing { Pen, fill, ink, paper, serif, stroke, trace_circle }
import ./scene { Scene }

pub fn paint_dial(pen: Pen, scene: Scene) {
  match scene.chart.lens {
    :rings(center) => paint_rings(pen, scene, center)
    :time if scene.chart.typical_error is not none => paint_scale_bar(pen, scene)
    else => {}
  }
}

fn paint_rings(pen: Pen, scene: Scene, center: PlaceId) {
  middle = scene.marker(center)
  radii = scene.chart.ring_times.map(minutes => scene.pixels_for(minutes))
  if radii.last() is some(outermost) {
    trace_circle(pen, middle, outermost)
    fill(pen, "rgb(255 252 240 / 0.14)")
  }

  for radius in radii {
    trace_circle(pen, middle, radius)
    stroke(pen, "rgb(181 56 44 / 0.75)", 1.5)
  }
}

fn paint_scale_bar(pen: Pen, scene: Scene) {
  longest = (min(150.0, scene.size.x / 4.0) / scene.pixels_for(1)).to_int_clamped(1, 99_999)
  minutes = [1, 2, 5, 10, 15, 30, 60, 120, 300, 600, 1200].last_where(it => it <= longest) else 1
  width = scene.pixels_for(minutes) / 5.0
  corner = point(18.0, 92.0)
  for at in 0..5 {
    pen.begin_path()
    pen.rect(corner.x + F64(at) * width, corner.y, width, 6)
    fill(pen, if at % 2 == 0 { ink } else { paper })
    stroke(pen, ink, 1.0)
  }

  pen.save()
  pen.font = "italic 15px {serif}"
  pen.text_align = :left
  pen.fill_style = ink
  pen.fill_text("about {minutes} min", corner.x, corner.y - 12.0)
  pen.restore()
}
