// The tags in the middles of the links and hops: which have room, how they're painted, and which
// one a click is on.
import browser
import ../map/plane { Bounds, Point, distance, point }
import ./drawing { Pen, fill, paper, stroke, stroke_symbol, trace_box, trace_circle, write_plainly }
import ./easel { Easel }
import ./scene { Scene }
import ./symbols
import ./ways { Owner, Way, color_of }

// A pair of boots has a round tag with a boot on it, which never gives way. Any other link or hop
// has a box with its minutes, which gives way to the markers, the words and the earlier tags.
pub table Face | gives_way: Bool {
  boot         | false
  minutes      | true
}

pub data Tag { way: Way, face: Face, room: Bounds }

const boot_radius = 14.0

// How far from a link's middle a click may be, if it's on no tag.
const reach = 13.0

fn tag_for(way: Way) -> Tag {
  (face, size) = if way.link.mode == :boots {
    (Face.boot, point(2.0, 2.0) * boot_radius)
  } else {
    (Face.minutes, point(11.0 + 6.0 * F64("{way.link.minutes}".size), 17.0))
  }

  Tag { way, face, room: Bounds.around(way.middle(), size) }
}

fn Tag.covers(self, pixel: Point) -> Bool {
  match @face {
    :boot => distance(@way.middle(), pixel) <= boot_radius
    :minutes => @room.low.x <= pixel.x <= @room.high.x and @room.low.y <= pixel.y <= @room.high.y
  }
}

pub fn Tag.shows_among(self, taken: [Bounds]) -> Bool {
  not @face.gives_way or taken.all(other => other.is_clear_of(@room))
}

// The tags that there's room for before the names are placed, from the bottom up.
pub fn tags_in(scene: Scene, ways: [Way]) -> List<Tag> {
  var taken = scene.badges(), tags = List<Tag>()
  wanted = ways.filter(way => way.emphasis != :faded).map(tag_for)
  for tag in wanted.sorted_by(tag => tag.face.gives_way) {
    if not tag.shows_among(taken) { continue }
    taken.push(tag.room)
    tags.push(tag)
  }

  tags
}

pub fn paint_tag(pen: Pen, tag: Tag) {
  match tag.face {
    :boot => paint_boot(pen, tag.way)
    :minutes => paint_minutes(pen, tag)
  }
}

fn paint_boot(pen: Pen, way: Way) {
  trace_circle(pen, way.middle(), boot_radius)
  fill(pen, color_of(:boots))
  stroke(pen, paper, 1.5)
  stroke_symbol(pen, symbols.boot, way.middle(), 0.85, paper)
}

fn paint_minutes(pen: Pen, tag: Tag) {
  claim before write_plainly(_, written, _, _) { written.to_int() == tag.way.link.minutes }
  claim never uses Easel.paint except [write_plainly]

  way = tag.way
  trace_box(pen, tag.room, 8.5)
  fill(pen, way.color())
  stroke(pen, paper, 1.2)
  pen.font = "bold 11px system-ui, sans-serif"
  write_plainly(pen, "{way.link.minutes}", way.middle() + point(0.0, 0.5), way.marking())
}

// The link or the line that a click on this pixel is meant for. A near miss goes to a way that
// shows its tag, before one that doesn't.
pub fn owner_at(shown: [Tag], ways: [Way], pixel: Point) -> Owner? {
  // A click on a tag goes to that tag's owner, unless another tag lies over it there.
  claim every at, tag in shown {
    if tag.covers(pixel) {
      result == tag.way.owner or any above in at + 1..shown.size { shown[above].covers(pixel) }
    }
  }

  if shown.last_where(tag => tag.covers(pixel)) is some(top) { return top.way.owner }
  nearest(shown.map(tag => tag.way), pixel) else nearest(ways, pixel)
}

fn nearest(ways: [Way], pixel: Point) -> Owner? {
  way = try ways.min_by(way => distance(way.middle(), pixel))
  if distance(way.middle(), pixel) <= reach { way.owner } else { none }
}
