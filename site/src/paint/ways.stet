// Paints the links.
import browser
import colors { Color }
import math { pi }
import palette
import ../map/plane { Point, direction, distance }
import ../rules/leg { along }
import ../rules/link { Link, Mode }
import ./drawing { Pen, highlight, paper, stroke, trace_curve }
import ./scene { Scene }

pub table color_of(mode: Mode) -> Literal {
  :walk  => "#4f6b2f"
  :bus   => "#b3590a"
  :train => "#27466e"
  :boots => "#8236a8"
}

// A line can be any color, so what's drawn on it is the color of paper or black, whichever shows.
pub fn legible_on(color: Color) -> Color {
  (pale, black) = (colors.rgb(0xff, 0xfa, 0xec), colors.rgb(0, 0, 0))
  if palette.contrast(color, pale) >= 4.5 { pale } else { black }
}

pub type Emphasis = faded | plain | on_route

// A link as it shows, with its position in the town's list.
pub data Way { at: Size, link: Link, path: List<Point>, emphasis: Emphasis }

const pieces = 16

pub fn Way.middle(self) -> Point { @path[pieces / 2] }

pub fn ways_in(scene: Scene) -> List<Way> {
  var found = List<Way>()
  for at, link in scene.town.links {
    earlier = scene.town.links[..at].count(other => other.ends() == link.ends())
    found.push(Way {
      at,
      link,
      path: path_of(scene, link, earlier),
      emphasis: emphasis_of(scene, link),
    })
  }

  found.sorted_by(way => Int(way.emphasis))
}

fn emphasis_of(scene: Scene, link: Link) -> Emphasis {
  if scene.chart.marks[link.from].standing == :offshore { return :faded }
  if link.mode == :boots and not scene.wears_boots { return :faded }
  if scene.route.is_empty() { return :plain }
  is_taken = scene.route.has(along(link)) or scene.route.has(along(link.reversed()))
  if is_taken { :on_route } else { :faded }
}

// Links between the same two places bow to either side in turn, so that each can be seen.
fn path_of(scene: Scene, link: Link, earlier: Int) -> List<Point> {
  (first, second) = link.ends()
  (from, to) = (scene.marker(first), scene.marker(second))
  side = direction(from - to).perpendicular() * if earlier % 2 == 0 { 1.0 } else { -1.0 }
  height = 0.08 * distance(from, to) + 30.0 * F64((earlier + 1) / 2)
  bow = if link.mode == :boots {
    leap(scene, from.mix(to, 0.5), side, height)
  } else {
    side * height
  }

  List.filled_by(pieces + 1, piece => {
    share = F64(piece) / F64(pieces)
    from.mix(to, share) + bow * (pi * share).sin()
  })
}

// Boots bow further, and so still show when they've pulled their two places together. They go to
// the side that has more room.
fn leap(scene: Scene, middle: Point, side: Point, height: F64) -> Point {
  bow = side * (height + 3.0 * scene.marker_radius())
  if scene.clearance(middle - bow) > scene.clearance(middle + bow) + 1.0 { -bow } else { bow }
}

pub fn paint_ways(pen: Pen, ways: [Way]) {
  for way in ways {
    pen.global_alpha = if way.emphasis == :faded { 0.35 } else { 1.0 }
    paint_way(pen, way)
  }

  pen.global_alpha = 1.0
}

// Each mode has its own pattern, so they can be told apart without their colors.
fn paint_way(pen: Pen, way: Way) {
  color = color_of(way.link.mode)
  trace_curve(pen, way.path)
  if way.emphasis == :on_route { stroke(pen, highlight, 15.0) }
  stroke(pen, "rgb(255 250 236 / 0.7)", 8.0)
  match way.link.mode {
    :walk => stroke(pen, color, 3.4, dashes: [0.1, 6.5])
    :bus => stroke(pen, color, 3.4)
    :train => {
      stroke(pen, color, 5.5)
      stroke(pen, paper, 2.2, dashes: [7.0, 11.0])
    }
    :boots => stroke(pen, color, 4.0, dashes: [9.0, 7.0, 0.1, 7.0])
  }
}
