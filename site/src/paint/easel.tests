// Reads the last frame as a person would, who tells its parts apart by their colors. It asks
// nothing of the chart or the camera, so it can't share their mistakes.
import ../map/plane { Bounds, distance }
import ./drawing { paper, red }

pub data FakeEasel {}

pub FakeEasel is Easel {
  fn paint(self, _pen: Pen, _figure: Figure) {}
}

// `note` is what's written under the name, and `rows` has what each of them covers.
pub data Label { name: Text, note: Text, at: Point, rows: List<Bounds> }

pub data Reading {
  badges: List<Point> = [],
  badge_radius: F64 = 0.0,
  labels: List<Label> = [],
  lines: List<(Point, Point)> = [],
  tags: List<Caption> = [],
  rings: List<Disc> = [],
  ring_labels: List<Caption> = [],
  bar: Bounds? = none,
  bar_label: Caption? = none,
}

pub fn read_map() -> Reading {
  figures = Easel.paint.calls.map(call => call.args.figure)
  start = figures.find_last_where(it => it is :background(_, _)) else panic("nothing was painted")
  var seen = Reading {}
  for figure in figures[start + 1..] {
    match figure {
      :circle(disc, color, _) if color == ink => {
        seen.badges.push(disc.center)
        seen.badge_radius = disc.radius
      }
      :circle(disc, _, _) => seen.rings.push(disc)
      :block(corner, size, _) => {
        block = Bounds { low: corner, high: corner + size }
        seen.bar = block.joined(seen.bar else block)
      }
      :line(from, to) => seen.lines.push((from, to))
      :caption(it) => seen.add(it)
      :background(_, _) => {}
    }
  }

  seen
}

fn Reading.add(edit self, caption: Caption) {
  if caption.color == paper or caption.color == "#000000" {
    @tags.push(caption)
  } else if caption.color == red {
    @ring_labels.push(caption)
  } else if caption.text.starts_with("about ") {
    @bar_label = caption
  } else if caption.color == ink {
    @labels.push(Label { name: caption.text, note: "", at: caption.at, rows: [caption.extent] })
  } else {
    edit above = @labels[@labels.size - 1]
    expect caption.at.x == above.at.x and 0.0 < caption.at.y - above.at.y < 20.0
    above.note += caption.text
    if not caption.text.is_empty() { above.rows.push(caption.extent) }
  }
}

// Each name with its note, as in "Market 11 min".
pub fn Reading.places(self) -> List<Text> { @labels.map(it => Text("{it.name} {it.note}".trim())) }

// How many minutes a distance on the canvas is, for someone who measures it with the scale bar.
pub fn Reading.by_scale_bar(self, pixels: F64) -> F64 {
  (some(bar), some(label)) = (@bar, @bar_label) else panic("there's no bar")
  ["about", number, unit] = label.text.split(' ').list() else panic("it says {label.text}")
  expect unit is "min" | "sec"
  count = number.to_float() else panic("the bar's label has no number")
  pixels / bar.size().x * if unit == "min" { count } else { count / 60.0 }
}

pub fn Label.extent(self) -> Bounds { @rows[0].joined(@rows[@rows.size - 1]) }

// How far a point is from the nearest of its words.
pub fn Label.gap(self, at: Point) -> F64 {
  @rows.map(row => distance(at, at.max(row.low).min(row.high))).min() else panic("it has a name")
}

pub fn Reading.has_line(self, label: Label, badge: Point) -> Bool {
  @lines.any(((from, to)) => {
    label.gap(from) < 8.0
      and distance(from, to) > 8.0
      and distance(to, badge).is_near(@badge_radius, 0.5)
  })
}
