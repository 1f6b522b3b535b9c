// Paints the links and the lines.
import browser
import colors { Color }
import math { pi }
import palette
import ../map/plane { Point, direction, distance }
import ../rules/leg { along }
import ../rules/line { LineColor }
import ../rules/link { Link, Mode }
import ./drawing { Pen, highlight, ink, paper, parse_color, see_through, stroke, trace_curve }
import ./scene { Scene }

pub table color_of(mode: Mode) -> Literal {
  :walk  => "#4f6b2f"
  :bus   => "#b3590a"
  :train => "#27466e"
  :boots => "#8236a8"
}

const paper_color = parse_color(paper)
const pale_edge = see_through(paper, 0.7)

// A line can be any color, so what's drawn on it is the color of paper or black, whichever shows.
pub fn legible_on(color: Color) -> Color {
  if palette.contrast(color, paper_color) >= 4.5 { paper_color } else { colors.rgb(0, 0, 0) }
}

pub type Emphasis = faded | plain | on_route

// What a way belongs to, by its position in the town's list of links or of lines.
pub type Owner = link(at: Size) | line(at: Size, color: LineColor)

// A link or a line's hop, as it shows. A hop is drawn as a link that has its riding minutes.
pub data Way { owner: Owner, link: Link, path: List<Point>, emphasis: Emphasis }

const pieces = 16

// Ways between the same two places are in lanes that are this far apart in the middle.
const lane_width = 30.0

pub fn Way.middle(self) -> Point { @path[pieces / 2] }

pub fn Way.color(self) -> Text {
  if @owner is :line(_, color) { "{color}" } else { color_of(@link.mode) }
}

// The color of what's written or drawn on it.
pub fn Way.marking(self) -> Text {
  if @owner is :line(_, color) { "{legible_on(color)}" } else { paper }
}

pub fn ways_in(scene: Scene) -> List<Way> {
  var found = List<Way>()
  for at, link in scene.town.links {
    earlier = scene.town.links[..at].count(other => other.ends() == link.ends())
    is_taken = scene.lit_route.has(along(link)) or scene.lit_route.has(along(link.reversed()))
    found.push(Way {
      owner: :link(at),
      link,
      path: path_of(scene, link, earlier),
      emphasis: emphasis_of(scene, link, link.is_in_use(scene.wears_boots), is_taken),
    })
  }

  for at, line in scene.town.lines {
    for hop in 0..line.hops.size {
      link = line.hop(hop)
      is_ridden = scene.lit_route.any(leg => leg.rides(line, hop))
      found.push(Way {
        owner: :line(at, line.color),
        link,
        path: clear_path(scene, link, found),
        emphasis: emphasis_of(scene, link, line.is_running, is_ridden),
      })
    }
  }

  found.sorted_by(way => Int(way.emphasis))
}

fn emphasis_of(scene: Scene, link: Link, is_in_use: Bool, is_taken: Bool) -> Emphasis {
  if scene.chart.marks[link.from].standing == :offshore or not is_in_use { return :faded }
  if scene.lit_route.is_empty() { return :plain }
  if is_taken { :on_route } else { :faded }
}

// A hop takes the first lane that's free. Counting wouldn't find it, since boots leave their own.
fn clear_path(scene: Scene, hop: Link, ways: [Way]) -> List<Point> {
  beside = ways.filter(way => way.link.ends() == hop.ends())
  var lane = 0
  loop {
    path = path_of(scene, hop, lane)
    is_taken = beside.any(way => distance(way.middle(), path[pieces / 2]) < 0.8 * lane_width)
    if not is_taken { return path }
    lane += 1
  }
}

// Links between the same two places bow to either side in turn, so that each can be seen.
fn path_of(scene: Scene, link: Link, lane: Int) -> List<Point> {
  (first, second) = link.ends()
  (from, to) = (scene.marker(first), scene.marker(second))
  side = direction(from - to).perpendicular() * if lane % 2 == 0 { 1.0 } else { -1.0 }
  height = 0.08 * distance(from, to) + lane_width * F64((lane + 1) / 2)
  bow = if link.mode == :boots {
    leap(scene, from.mix(to, 0.5), side, height)
  } else {
    side * height
  }

  List.filled_by(pieces + 1, piece => {
    share = F64(piece) / F64(pieces)
    from.mix(to, share) + bow * (pi * share).sin()
  })
}

// Boots bow further, and so still show when they've pulled their two places together. They go to
// the side that has more room.
fn leap(scene: Scene, middle: Point, side: Point, height: F64) -> Point {
  bow = side * (height + 3.0 * scene.marker_radius())
  if scene.clearance(middle - bow) > scene.clearance(middle + bow) + 1.0 { -bow } else { bow }
}

pub fn paint_ways(pen: Pen, ways: [Way]) {
  for way in ways {
    pen.global_alpha = if way.emphasis == :faded { 0.35 } else { 1.0 }
    paint_way(pen, way)
  }

  pen.global_alpha = 1.0
}

// Each mode has its own pattern, so they can be told apart without their colors.
fn paint_way(pen: Pen, way: Way) {
  color = way.color()
  trace_curve(pen, way.path)
  if way.emphasis == :on_route { stroke(pen, highlight, 15.0) }
  stroke(pen, pale_edge, 8.0)

  // A dark edge tells a line from a link, and shows it even if it's the color of the land.
  if way.owner is :line(_, _) and way.emphasis != :faded {
    stroke(pen, ink, if way.link.mode == :bus { 5.4 } else { 7.5 })
  }

  match way.link.mode {
    :walk => stroke(pen, color, 3.4, dashes: [0.1, 6.5])
    :bus => stroke(pen, color, 3.4)
    :train => {
      stroke(pen, color, 5.5)
      stroke(pen, way.marking(), 2.2, dashes: [7.0, 11.0])
    }
    :boots => stroke(pen, color, 4.0, dashes: [9.0, 7.0, 0.1, 7.0])
  }
}
