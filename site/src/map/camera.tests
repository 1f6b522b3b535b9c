const subject = Bounds { low: point(-100.0, 0.0), high: point(300.0, 100.0) }
const frame = Bounds { low: point(10.0, 50.0), high: point(810.0, 650.0) }

test "a wide subject fills the frame's width, and is centered in its height" {
  camera = fitted(subject, frame)
  expect on_screen(camera, subject.low) == point(10.0, 250.0)
  expect on_map(camera, point(810.0, 450.0)) == subject.high
}

test "a camera glides, and then lands" {
  goal = fitted(subject, frame)
  expect 1.0 < eased(Camera {}, goal, 0.1).scale < 2.0
  expect eased(Camera {}, goal, 2.0) == goal
}
