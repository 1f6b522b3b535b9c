// Paints the sea, and the island with its grid and its creases.
import browser
import ../map/island { Facet, facets }
import ../map/plane { Bounds, Point, distance, heading, point }
import ./drawing { Pen, fill, ink, stroke, trace_curve, trace_loop }
import ./scene { Scene }
import ./scenery { paint_scenery }

const sea = "#b4d3d0"
const sand = "#f3e6c4"

// From the outermost in, with how far each reaches from the shore.
const ripples = [(26.0, "#bad8d4"), (15.0, "#c3ded8"), (6.0, "#d0e6de")]

pub fn paint_sea(pen: Pen, size: Point) {
  pen.fill_style = sea
  pen.fill_rect(0, 0, size.x, size.y)
  pen.begin_path()
  for wave in 0..(size.x * size.y / 9000.0).to_int_clamped(0, 600) {
    // Steps of these two fractions scatter points evenly, with no two alike.
    at = point(F64(wave) * 0.754878, F64(wave) * 0.569840).map(it => it.floor_mod(1.0)).times(size)
    pen.move_to(at.x - 9.0, at.y)
    pen.quadratic_curve_to(at.x - 4.0, at.y + 4.0, at.x, at.y - 1.0)
    pen.quadratic_curve_to(at.x + 4.0, at.y + 4.0, at.x + 9.0, at.y)
  }

  stroke(pen, "#97bfbf", 1.0)
}

pub fn paint_land(pen: Pen, scene: Scene) {
  coast = contour(scene, 1.0)

  // Every place has an islet under it, which only shows when it leaves the mainland.
  islets = scene.markers.keys().map(id => islet(scene.marker(id), scene.marker_radius()))
  paint_ripples(pen, islets + [coast], scene.marker_radius() / 17.0)

  // Where the sheet folds, what was inland can stick out past the coast. Inking all of these and
  // then filling them leaves a line round just the outside.
  shores = islets + [coast] + [0.94, 0.88, 0.82, 0.75, 0.65].map(share => contour(scene, share))
  for shore in shores {
    trace_loop(pen, shore)
    stroke(pen, ink, 3.4)
  }

  for shore in shores {
    trace_loop(pen, shore)
    fill(pen, sand)
  }

  paint_creases(pen, scene)
  paint_grid(pen, scene, coast)
  paint_scenery(pen, scene, coast)
}

// The line that's this share of the way from the island's middle to its coast.
fn contour(scene: Scene, share: F64) -> List<Point> {
  scene.chart.island.coast.map(it => scene.project(it * share))
}

fn paint_ripples(pen: Pen, shores: [List<Point>], scale: F64) {
  for (reach, color) in ripples {
    for (shade, extra) in [("#9cc2c1", 1.6), (color, 0.0)] {
      for shore in shores {
        trace_loop(pen, shore)
        stroke(pen, shade, 2.0 * reach * scale + extra)
      }
    }
  }
}

fn islet(center: Point, marker_radius: F64) -> List<Point> {
  reaches = [2.3, 1.7, 1.9, 1.5, 2.2, 2.1, 1.6, 1.9, 1.5, 2.0]
  List.filled_by(
    reaches.size,
    at => center + heading(0.628 * F64(at)) * (reaches[at] * marker_radius),
  )
}

// From the back of a fold to a face that catches the light. The plain sheet is `flat_shade`.
const shades = [
  "#c9b382", "#d0bb8c", "#d7c497", "#decca1", "#e4d3ab", "#e9dab4", "#eee0bc", sand, "#f6ebcd",
  "#f9f0d6", "#fcf5e0",
]

const flat_shade = 7

// Facets of one shade are filled together, which is quicker and leaves no seams between them.
fn paint_creases(pen: Pen, scene: Scene) {
  drawn = scene.chart.island.mesh
  shown = drawn.map(it => scene.project(it))
  facet_shades = facets.map(facet => shade_of(facet, drawn, shown, scene.camera.scale))
  for shade, color in shades {
    pen.begin_path()
    for at, facet in facets {
      if facet_shades[at] != shade { continue }
      [a, b, c] = facet.corners
      pen.move_to(shown[a].x, shown[a].y)
      pen.line_to(shown[b].x, shown[b].y)
      pen.line_to(shown[c].x, shown[c].y)
    }

    fill(pen, color)
  }
}

// A facet leans further the more it has been crushed, and is in shadow once it has folded over.
fn shade_of(facet: Facet, drawn: [Point], shown: [Point], scale: F64) -> Int {
  [a, b, c] = facet.corners
  is_folded = (shown[b] - shown[a]).cross(shown[c] - shown[a]) < 0.0
  if is_folded { return 0 }
  var crush = 0.0
  for (from, to) in [(a, b), (b, c), (c, a)] {
    stretch = distance(shown[from], shown[to]) / (distance(drawn[from], drawn[to]) * scale)
    crush = max(crush, 1.0 - stretch)
  }

  (F64(flat_shade) + crush * (7.0 * facet.tilt - 2.5)).round().to_int_clamped(0, shades.size - 1)
}

// The sketch is on squared paper, so its lines show how the sheet has been pulled.
fn paint_grid(pen: Pen, scene: Scene, coast: [Point]) {
  bounds = Bounds.of(scene.chart.island.coast)
  square = 50.0 * (bounds.size().max_abs_component() / 2000.0).ceil()
  corner = (bounds.low / square).map(it => it.floor())
  counts = bounds.size() / square
  (columns, rows) = (counts.x.to_int_clamped(0, 99) + 3, counts.y.to_int_clamped(0, 99) + 3)
  crossings = List.filled_by(rows, row => List.filled_by(columns, column => {
    scene.project((corner + point(F64(column), F64(row))) * square)
  }))

  pen.save()
  trace_loop(pen, coast)
  pen.clip()
  for line in crossings + List.filled_by(columns, column => crossings.map(row => row[column])) {
    trace_curve(pen, line)
    stroke(pen, "rgb(130 100 50 / 0.2)", 1.0)
  }

  pen.restore()
}
