test "a path's shapes are read, with or without spaces before their minus signs" {
  expect outlines_in("M-7-1V8H7L0 -9ZM0 8V3") == [
    [point(-7.0, -1.0), point(-7.0, 8.0), point(7.0, 8.0), point(0.0, -9.0)],
    [point(0.0, 8.0), point(0.0, 3.0)],
  ]
}

test "a bend goes through the curve's top, and not through its controls" {
  for (path, top) in [("M0 0Q50 80 100 0", 40.0), ("M0 0C0 80 100 80 100 0", 60.0)] {
    outline = outlines_in(path)[0]
    expect Bounds.of(outline).high.y.is_near(top, 0.2) and outline.last() == point(100.0, 0.0)
  }
}

type Small = Int where -30 <= it <= 30

test "a line meets a square just when some point of it is inside or within reach" (
  ends: [(Small, Small); 2],
) {
  [from, to] = ends.map(((x, y)) => point(F64(x), F64(y))) else panic("there are two")
  square = Bounds { low: point(-10.0, -10.0), high: point(10.0, 10.0) }
  passed = List.filled_by(1001, at => from.mix(to, F64(at) / 1000.0))
  gap = passed.map(it => distance(it, square.nearest_to(it))).min() else 0.0
  if gap.is_near(3.0, 0.1) { return }
  expect meets([from, to], outlines_in("M-10-10H10V10H-10Z")[0], 3.0) == (gap < 3.0)
}
