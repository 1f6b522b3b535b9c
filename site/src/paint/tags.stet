// Finds room for the tags in the middles of the links and hops, and says which one a click is on.
import ../map/plane { Bounds, Point, distance, point }
import ./scene { Scene }
import ./ways { Owner, Way }

// A pair of boots has a round tag, and any other link or hop has its minutes.
pub data Tag { way: Way, room: Bounds }

pub const boot_radius = 14.0

// How far from a link's middle a click may be, if it's on no tag.
const reach = 13.0

fn tag_for(way: Way) -> Tag {
  size = if way.link.mode == :boots {
    point(2.0, 2.0) * boot_radius
  } else {
    point(11.0 + 6.0 * F64("{way.link.minutes}".size), 17.0)
  }

  Tag { way, room: Bounds.around(way.middle(), size) }
}

fn Tag.covers(self, pixel: Point) -> Bool {
  if @way.link.mode == :boots { return distance(@way.middle(), pixel) <= boot_radius }
  @room.low.x <= pixel.x <= @room.high.x and @room.low.y <= pixel.y <= @room.high.y
}

// The tags that there's room for before the names are placed, from the bottom up. Boots always have
// one, but another link may go without.
pub fn tags_in(scene: Scene, ways: [Way]) -> List<Tag> {
  var taken = scene.badges(), tags = List<Tag>()
  for way in ways.sorted_by(way => way.link.mode != :boots) {
    if way.emphasis == :faded { continue }
    tag = tag_for(way)
    if way.link.mode != :boots and taken.any(other => other.overlap(tag.room) > 0.0) { continue }
    taken.push(tag.room)
    tags.push(tag)
  }

  tags
}

// The link or the line that a click on this pixel is meant for. A near miss goes to a way that
// shows its tag, before one that doesn't.
pub fn owner_at(shown: [Tag], ways: [Way], pixel: Point) -> Owner? {
  // A click on a tag goes to that tag's owner, unless another tag lies over it there.
  claim every at, tag in shown {
    if tag.covers(pixel) {
      result == tag.way.owner or any above in at + 1..shown.size { shown[above].covers(pixel) }
    }
  }

  if shown.last_where(tag => tag.covers(pixel)) is some(top) { return top.way.owner }
  nearest(shown.map(tag => tag.way), pixel) else nearest(ways, pixel)
}

fn nearest(ways: [Way], pixel: Point) -> Owner? {
  way = try ways.min_by(way => distance(way.middle(), pixel))
  if distance(way.middle(), pixel) <= reach { way.owner } else { none }
}
