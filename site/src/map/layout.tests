import ../testing/towns { drawn_at, walks }

test "times that fit a triangle give that triangle, however the places were drawn" {
  times = walks(3, [(0, 1, 30), (1, 2, 40), (0, 2, 50)])
  spread = [(0.0, 0.0), (90.0, 0.0), (5.0, 9.0)]
  in_line = [(0.0, 0.0), (20.0, 0.0), (40.0, 0.0)]
  piled = [(7.0, 7.0), (7.0, 7.0), (7.0, 7.0)]
  layout = stretched(drawn_at(each(spread, in_line, piled)), times, times.mainland(0), 1.0)
  expect distance(layout[0], layout[1]).is_near(30.0, 0.01)
  expect distance(layout[1], layout[2]).is_near(40.0, 0.01)
  expect distance(layout[0], layout[2]).is_near(50.0, 0.01)
}

test "a sketch that's already true to its times stays put, and leaves out what's unreachable" {
  sketch = drawn_at([(10.0, 10.0), (40.0, 10.0), (40.0, 50.0), (0.0, 0.0)])
  times = walks(4, [(0, 1, 30), (1, 2, 40), (0, 2, 50)])
  layout = stretched(sketch, times, times.mainland(0), 1.0)
  expect layout.keys() == [0, 1, 2]
  expect layout.all((id, at) => distance(at, sketch[id]) < 0.01)
}

test "a minute's length and the error count only the pairs that have a journey" {
  sketch = drawn_at([(0.0, 0.0), (100.0, 0.0), (300.0, 0.0), (0.0, 900.0)])
  times = walks(4, [(0, 1, 10), (1, 2, 5)])
  expect minute_length(sketch, times) == 600.0 / 30.0
  expect typical_error(sketch, times) == (90.0 + 195.0 + 285.0) / 3.0
  expect typical_error(sketch, walks(4, [])) is none
}
