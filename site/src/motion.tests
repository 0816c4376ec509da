test "the drum sways toward its heavy side, by as much as it pulls" {
  // Halfway through, the basket has made a turn and a half, so the heavy side is on the left.
  pose = Spin { pull: Vector { x: 2.0 }, seconds: 1.3 }.pose()
  expect (pose.offset - Vector { x: -12.0 }).length() < 0.001
  expect Spin { pull: Vector {}, seconds: 1.3 }.pose().offset.length() == 0.0
}

test "a trial ends with everything where it started" {
  pose = Spin { pull: Vector { x: 2.0, y: 3.0 }, seconds: trial_seconds + 0.01 }.pose()
  expect pose.turns == 3.0 and pose.offset.length() == 0.0
}
