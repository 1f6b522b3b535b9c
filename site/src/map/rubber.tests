import ./plane { distance }

const pulled_apart = [
  Pin { from: point(-100.0, 0.0), to: point(-200.0, 0.0) },
  Pin { from: point(100.0, 0.0), to: point(200.0, 0.0) },
  Pin { from: point(0.0, 300.0), to: point(0.0, 250.0) },
]

test "the sheet under a pin goes with it" {
  for pin in pulled_apart {
    expect distance(warp(pulled_apart, pin.from), pin.to) < 0.001
  }
}

test "the sheet stretches between pins that are pulled apart" {
  expect warp(pulled_apart, zero).x.abs() < 0.001
  expect 80.0 < warp(pulled_apart, point(50.0, 0.0)).x < 160.0
}

test "pins that all move alike carry the sheet along unchanged" (x: i16, y: i16) {
  (at, shift) = (point(F64(x), F64(y)), point(30.0, -8.0))
  pins = pulled_apart.map(pin => Pin { from: pin.from, to: pin.from + shift })
  expect distance(warp(pins[..each(1, 3)], at), at + shift) < 0.001
  expect warp([], at) == at
}
