import ../testing/towns { drawn_at, walks }
import ./plane { distance, point, zero }

test "places keep their side of the center, at their journey times" {
  sketch = drawn_at([(-90.0, 5.0), (5.0, 5.0), (8.0, 5.0), (9.0, 5.0), (0.0, 0.0)])
  layout = centered(sketch, walks(5, [(0, 1, 4), (1, 2, 30), (2, 3, 12)]), 1, 1.0)
  expect layout[1] == zero
  expect distance(layout[0], point(-4.0, 0.0)) < 0.1
  expect distance(layout[3], point(42.0, 0.0)) < 0.1
  expect layout[2].length().is_near(30.0, 1e-9)
  expect not layout.has(4)
}

expect ring_times(0) == []
expect ring_times(3) == [1, 2, 3]
expect ring_times(40) == [10, 20, 30, 40]
expect ring_times(41) == [10, 20, 30, 40, 50]
expect ring_times(999) == [180, 360, 540, 720, 900, 1080]

test "a few rings take in any journey" (longest: u16) {
  times = ring_times(longest)
  expect times.size <= 7 and (times.last() else 0) >= longest
}
