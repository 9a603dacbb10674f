test "the cushion and its slices stay inside the glass, however it's dragged" (
  across: i16,
  down: i16,
) {
  pose = Pose {}.dragged(Point { x: F64(across), y: F64(down) } / 100.0)
  for at in 0..24 {
    angle = tau * F64(at) / 24.0
    expect pose.skyline(angle).length() < 1.0
    for distance in [0.0, 0.5, 1.0] {
      expect pose.project(Point.toward(angle) * distance, 0.08).length() < 1.0
    }
  }
}

test "the near side follows a drag" {
  near = Point { y: 0.7 }
  before = Pose {}.project(near, 0.0)
  expect Pose {}.dragged(Point { x: 0.2 }).project(near, 0.0).x > before.x
  expect Pose {}.dragged(Point { y: 0.2 }).project(near, 0.0).y > before.y
}
