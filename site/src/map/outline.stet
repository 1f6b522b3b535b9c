// The edges of painted shapes, as straight pieces, and whether a line comes near one.
import ./plane { Bounds, Point, distance, point }

// Its last corner is joined to its first.
pub type Outline = List<Point>

// Goes on from the last corner along a Bézier curve, to the last of its `controls`. It's never more
// than a fifth of a unit off.
pub fn add_bend(edit outline: Outline, controls: [Point]) {
  frame = [outline[outline.size - 1]] + controls
  var bulge = 0.0
  for at in 2..frame.size {
    bulge = max(bulge, (frame[at - 2] - frame[at - 1] * 2.0 + frame[at]).length())
  }

  pieces = (2.0 * bulge.sqrt()).to_int_clamped(0, 1000) + 1
  for piece in 1..=pieces { outline.push(along_bend(frame, F64(piece) / F64(pieces))) }
}

fn along_bend(frame: [Point], share: F64) -> Point {
  if frame.size == 1 { return frame[0] }
  along_bend(List.filled_by(frame.size - 1, at => frame[at].mix(frame[at + 1], share)), share)
}

// The shapes that an SVG path fills. It knows only the commands that the scenery uses.
pub fn outlines_in(path: Str) -> List<Outline> {
  var spaced = path.replace("-", " -"), found = List<Outline>()
  for letter in ["M", "L", "H", "V", "Q", "C", "Z"] {
    spaced = spaced.replace(letter, ";{letter} ")
  }

  for command in spaced.split(';').list()[1..] {
    numbers = command[1..].words().list().map(it => it.to_float() else panic("{it} is no number"))
    if command[0] == 'M' { found.push([]) }
    edit outline = found[found.size - 1]
    match (command[0], numbers[..]) {
      ('M' | 'L', [x, y]) => outline.push(point(x, y))
      ('H', [x]) => outline.push(point(x, outline[outline.size - 1].y))
      ('V', [y]) => outline.push(point(outline[outline.size - 1].x, y))
      ('Q', [_, _, _, _]) | ('C', [_, _, _, _, _, _]) =>
        add_bend(edit outline, numbers.chunks(2).map(it => point(it[0], it[1])))
      ('Z', []) => {}
      else => panic("{command} isn't a command that's known")
    }
  }

  found
}

// Whether a line through these points goes inside the outline, or within `reach` of it.
pub fn meets(path: [Point], outline: [Point], reach: F64) -> Bool {
  extent = Bounds.of(outline)
  near = Bounds.around(extent.middle(), extent.size() + point(2.0, 2.0) * reach)
  for step, to in path {
    from = path[max(step - 1, 0)]
    if near.is_clear_of(Bounds.of([from, to])) { continue }
    if is_filled(outline, to) { return true }
    for at, corner in outline {
      if gap_between(from, to, corner, outline[(at + 1) % outline.size]) <= reach { return true }
    }
  }

  false
}

// A canvas fills each point that the outline winds round.
fn is_filled(outline: [Point], pixel: Point) -> Bool {
  var turns = 0
  for at, from in outline {
    to = outline[(at + 1) % outline.size]
    side = (to - from).cross(pixel - from)
    if from.y <= pixel.y < to.y and side > 0.0 { turns += 1 }
    if to.y <= pixel.y < from.y and side < 0.0 { turns -= 1 }
  }

  turns != 0
}

// How near the line from `a` to `b` comes to the one from `c` to `d`.
fn gap_between(a: Point, b: Point, c: Point, d: Point) -> F64 {
  if are_on_opposite_sides(a, b, c, d) and are_on_opposite_sides(c, d, a, b) { return 0.0 }
  min(min(gap_to(a, c, d), gap_to(b, c, d)), min(gap_to(c, a, b), gap_to(d, a, b)))
}

fn are_on_opposite_sides(a: Point, b: Point, from: Point, to: Point) -> Bool {
  (to - from).cross(a - from) * (to - from).cross(b - from) < 0.0
}

fn gap_to(at: Point, from: Point, to: Point) -> F64 {
  if from == to { return distance(at, from) }
  share = (at - from).dot(to - from) / (to - from).length_squared()
  distance(at, from.mix(to, share.clamp(0.0, 1.0)))
}
