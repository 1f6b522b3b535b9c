// Paints a whole frame, from the bottom layer up.
import browser
import ../map/plane { Point }
import ./dial { paint_dial }
import ./labels { lay_out, paint_labels }
import ./land { paint_land, paint_sea }
import ./markers { paint_markers }
import ./scene { Scene }
import ./tags { owner_at }
import ./ways { Owner, paint_ways, ways_in }

pub fn paint(canvas: HTMLCanvasElement, scene: Scene) {
  pen = canvas.get_context("2d") else return
  density = window.device_pixel_ratio
  pixels = (scene.size * density).map(it => it.round())
  if F64(canvas.width) != pixels.x or F64(canvas.height) != pixels.y {
    canvas.width = pixels.x
    canvas.height = pixels.y
  }

  pen.set_transform(density, 0, 0, density, 0, 0)
  pen.line_cap = :round
  pen.line_join = :round
  pen.text_align = :center
  pen.text_baseline = :middle

  shown = ways_in(scene)
  paint_sea(pen, scene.size)
  paint_land(pen, scene)
  paint_dial(pen, scene)
  paint_ways(pen, shown)
  paint_markers(pen, scene)
  paint_labels(pen, scene, shown)
}

// Which tags show depends on how wide the canvas writes the names.
pub fn owner_under(canvas: HTMLCanvasElement, scene: Scene, pixel: Point) -> Owner? {
  ways = ways_in(scene)
  owner_at(lay_out(try canvas.get_context("2d"), scene, ways).tags, ways, pixel)
}
