// Says which scenery the eraser touches. It works in pixels, from the shapes that are painted, so
// it's right at any zoom, and while the sheet is still moving.
import ../map/outline { meets }
import ../map/plane { Point }
import ../rules/town { Stroke }
import ./scene { Scene }
import ./scenery { shapes_of }

// In pixels.
const reach = 12.0

pub fn touches(scene: Scene, path: [Point], stroke: Stroke) -> Bool {
  shapes_of(scene, stroke).any(shape => meets(path, shape.outline, reach + shape.line_width / 2.0))
}
