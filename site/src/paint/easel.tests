// Reads the last frame as a person would, who tells its parts apart by their colors. It asks
// nothing of the chart or the camera, so it can't share their mistakes.
import ./drawing { paper, red }

pub data FakeEasel {}

pub FakeEasel is Easel {
  fn paint(self, _pen: Pen, _figure: Figure) {}
}

// `note` is what's written under the name.
pub data Label { name: Text, note: Text, at: Point }

pub data Reading {
  badges: List<Point> = [],
  labels: List<Label> = [],
  tags: List<Caption> = [],
  rings: List<Disc> = [],
  ring_labels: List<Caption> = [],
  bar_length: F64 = 0.0,
  bar_label: Text? = none,
}

pub fn read_map() -> Reading {
  figures = Easel.paint.calls.map(call => call.args.figure)
  start = figures.find_last_where(it => it is :background(_, _)) else panic("nothing was painted")
  var seen = Reading {}, bar_start: F64? = none
  for figure in figures[start + 1..] {
    match figure {
      :circle(disc, color, _) if color == ink => seen.badges.push(disc.center)
      :circle(disc, _, _) => seen.rings.push(disc)
      :block(corner, size, _) => {
        left = bar_start else corner.x
        (bar_start, seen.bar_length) = (left, corner.x + size.x - left)
      }
      :caption(it) => seen.add(it)
      :background(_, _) => {}
    }
  }

  seen
}

fn Reading.add(edit self, caption: Caption) {
  if caption.color == paper {
    @tags.push(caption)
  } else if caption.color == red {
    @ring_labels.push(caption)
  } else if caption.text.starts_with("about ") {
    @bar_label = caption.text
  } else if caption.color == ink {
    @labels.push(Label { name: caption.text, note: "", at: caption.at })
  } else {
    edit above = @labels[@labels.size - 1]
    expect caption.at.x == above.at.x and 0.0 < caption.at.y - above.at.y < 20.0
    above.note += caption.text
  }
}

// Each name with its note, as in "Market 11 min".
pub fn Reading.places(self) -> List<Text> { @labels.map(it => Text("{it.name} {it.note}".trim())) }
