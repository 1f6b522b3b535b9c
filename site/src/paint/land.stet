// Paints the sea, and the island with its grid and its creases.
import browser
import ../map/camera { on_screen }
import ../map/chart { islet_reach }
import ../map/plane { Bounds, Point, heading, point }
import ./creases { Creases }
import ./drawing { Pen, add_loop, fill, ink, sand, see_through, stroke, trace_curve, trace_loop }
import ./easel { Easel }
import ./scene { Scene }
import ./scenery { paint_scenery }
import ./ways { color_of }

const sea = "#b4d3d0"

// From the outermost in, with how far each reaches from the shore.
const ripples = [(29.0, "#bbd9d5"), (18.0, "#c6e0da"), (9.0, "#d5eae1")]

pub fn paint_sea(pen: Pen, size: Point) {
  Easel.paint(pen, :background(size, sea))
  pen.begin_path()
  for wave in 0..(size.x * size.y / 9000.0).to_int_clamped(0, 600) {
    // Steps of these two fractions scatter points evenly, with no two alike.
    at = point(F64(wave) * 0.754878, F64(wave) * 0.569840).map(it => it.floor_mod(1.0)).times(size)
    pen.move_to(at.x - 9.0, at.y)
    pen.quadratic_curve_to(at.x - 4.0, at.y + 4.0, at.x, at.y - 1.0)
    pen.quadratic_curve_to(at.x + 4.0, at.y + 4.0, at.x + 9.0, at.y)
  }

  stroke(pen, "#97bfbf", 1.0)
}

const boots_tint = see_through(color_of(:boots), 0.05)
const boots_outline = see_through(color_of(:boots), 0.5)

fn paint_coast_without_boots(pen: Pen, scene: Scene) {
  outline = scene.coast_without_boots.map(it => on_screen(scene.camera, it))
  if outline.is_empty() { return }
  trace_loop(pen, outline)
  fill(pen, boots_tint)
  stroke(pen, boots_outline, 1.4, dashes: [5.0, 6.0])
}

pub fn paint_land(pen: Pen, scene: Scene) {
  coast = scene.chart.island.coast.map(it => scene.project(it))
  creased = Creases(scene)

  // Every place has an islet under it, which only shows when it leaves the mainland.
  shores = scene.markers.keys().map(id => islet(scene.marker(id), scene.marker_radius())) + [coast]
  paint_waterline(pen, shores, creased, scene.marker_radius() / 17.0)
  paint_coast_without_boots(pen, scene)
  for shore in shores {
    trace_loop(pen, shore)
    fill(pen, sand)
  }

  creased.paint(pen)
  paint_grid(pen, scene, coast)
  paint_scenery(pen, scene, coast)
}

// A fold can stick out past the coast, and so can a facet that cuts across a bay. So this follows
// every shore and fold and the facets' rim, and the land then covers all but the outside.
fn paint_waterline(pen: Pen, shores: [List<Point>], creased: Creases, scale: F64) {
  folds = creased.folds()

  // Wide lines are most of a frame's cost, so the ripples follow a rougher outline.
  rough_shores = shores.map(shore => every_nth(shore, shore.size.ceil_div(60)))
  trace_edges(pen, rough_shores, every_nth(folds, 4))
  for (reach, color) in ripples { stroke(pen, color, 2.0 * reach * scale) }
  trace_edges(pen, shores, folds + creased.rim())
  stroke(pen, ink, 3.4)
}

fn every_nth<T: Copy>(items: [T], n: Int) -> List<T> {
  List.filled_by(items.size / n, at => items[at * n])
}

fn trace_edges(pen: Pen, shores: [List<Point>], edges: [(Point, Point)]) {
  pen.begin_path()
  for shore in shores { add_loop(pen, shore) }
  for (from, to) in edges {
    pen.move_to(from.x, from.y)
    pen.line_to(to.x, to.y)
  }
}

fn islet(center: Point, marker_radius: F64) -> List<Point> {
  reaches = [islet_reach, 1.7, 1.9, 1.5, 2.2, 2.1, 1.6, 1.9, 1.5, 2.0]
  List.filled_by(
    reaches.size,
    at => center + heading(0.628 * F64(at)) * (reaches[at] * marker_radius),
  )
}

// The sketch is on squared paper, so its lines show how the sheet has been pulled.
fn paint_grid(pen: Pen, scene: Scene, coast: [Point]) {
  bounds = Bounds.of(scene.chart.island.coast)
  square = 50.0 * (bounds.size().max_abs_component() / 2000.0).ceil()
  corner = (bounds.low / square).map(it => it.floor())
  counts = bounds.size() / square
  (columns, rows) = (counts.x.to_int_clamped(0, 99) + 3, counts.y.to_int_clamped(0, 99) + 3)
  crossings = List.filled_by(rows, row => List.filled_by(columns, column => {
    scene.project((corner + point(F64(column), F64(row))) * square)
  }))

  pen.save()
  trace_loop(pen, coast)
  pen.clip()
  for line in crossings + List.filled_by(columns, column => crossings.map(row => row[column])) {
    trace_curve(pen, line)
    stroke(pen, "rgb(130 100 50 / 0.2)", 1.0)
  }

  pen.restore()
}
