// Shades the land like crumpled paper, wherever the sheet has been crushed or folded over.
import browser
import ../map/island { Facet, facets, rim_of }
import ../map/plane { Point, distance }
import ./drawing { Pen, fill, sand }
import ./scene { Scene }

// From the deepest shadow to a face that catches the light. The plain sheet is `flat_shade`.
const shades = [
  "#c4ac79", "#ccb686", "#d4c092", "#dbc99d", "#e2d1a8", "#e8d9b2", "#eee0bc", sand, "#f6ebcd",
  "#f9f0d7", "#fdf6e3",
]

const flat_shade = 7

// The island's mesh as it was drawn, and in pixels as it shows now.
pub type Creases { drawn: List<Point>, shown: List<Point>, scale: F64 }

pub fn Creases.new(scene: Scene) -> Creases {
  drawn = scene.chart.island.mesh
  Creases { drawn, shown: drawn.map(it => scene.project(it)), scale: scene.camera.scale }
}

fn Creases.is_face_down(self, facet: Facet) -> Bool {
  [a, b, c] = facet.corners
  (@shown[b] - @shown[a]).cross(@shown[c] - @shown[a]) < 0.0
}

// The lines along which the sheet doubles back, which are the edges of its face-down patches.
pub fn Creases.folds(self) -> List<(Point, Point)> {
  var edges = Set<(Size, Size)>()
  for facet in facets {
    if not @is_face_down(facet) { continue }
    for (from, to) in facet.edges() {
      if edges.has((to, from)) { edges.swap_remove((to, from)) } else { edges.add((from, to)) }
    }
  }

  var lines = List<(Point, Point)>()
  for (from, to) in edges { lines.push((@shown[from], @shown[to])) }
  lines
}

// The outer edges of the outermost facets.
pub fn Creases.rim(self) -> List<(Point, Point)> {
  corners = rim_of(@shown)
  List.filled_by(corners.size, at => (corners[at], corners[(at + 1) % corners.size]))
}

// A facet leans further the more it has been crushed.
fn Creases.shade_of(self, facet: Facet) -> Int {
  var crush = if @is_face_down(facet) { 0.5 } else { 0.0 }
  for (from, to) in facet.edges() {
    stretch = distance(@shown[from], @shown[to]) / (distance(@drawn[from], @drawn[to]) * @scale)
    crush = max(crush, 1.0 - stretch)
  }

  (F64(flat_shade) + crush * (7.0 * facet.tilt - 2.5)).round().to_int_clamped(0, shades.size - 1)
}

// Facets of one shade are filled together, which is quicker and leaves no seams between them. The
// flattest go first, so that where the sheet is in layers it's the creases that show.
pub fn Creases.paint(self, pen: Pen) {
  var by_shade = Map<Int, List<Facet>>()
  for facet in facets { by_shade.get_or_insert(@shade_of(facet), []).push(facet) }
  for shade in by_shade.keys().sorted_by(it => ((it - flat_shade).abs(), it)) {
    pen.begin_path()
    for facet in by_shade[shade] {
      [a, b, c] = facet.corners

      // Two triangles that went round in opposite senses would cancel where they overlap.
      (second, third) = if @is_face_down(facet) { (c, b) } else { (b, c) }
      pen.move_to(@shown[a].x, @shown[a].y)
      pen.line_to(@shown[second].x, @shown[second].y)
      pen.line_to(@shown[third].x, @shown[third].y)
    }

    fill(pen, shades[shade])
  }
}
