test "the drum sways toward its heavy side, by as much as it pulls" {
  // Halfway through, the basket has made a turn and a half, so the heavy side is on the left.
  pose = Spin { run: :trial, pull: Vector { x: 2.0 }, seconds: 1.3 }.pose()
  expect (pose.sway - Vector { x: -12.0 }).length() < 0.001
}

test "a trial ends with everything where it started" {
  pose = Spin { run: :trial, pull: Vector { x: 2.0, y: 3.0 }, seconds: 2.61 }.pose()
  expect pose.turns == 3.0 and (pose.stand + pose.sway).length() == 0.0
}

test "a balanced drum never stirs, and an unbalanced one walks the way that it pulls" {
  for tenths in 0..=70 {
    pose = Spin { run: :harvest, pull: Vector {}, seconds: F64(tenths) / 10.0 }.pose()
    expect pose.stand.length() == 0.0 and pose.sway.length() == 0.0
  }

  stand = Spin { run: :walk, pull: Vector { x: -0.2 }, seconds: 5.0 }.pose().stand
  expect (stand - Vector { x: -520.0 }).length() < 0.001
}

test "a trial never lifts the covers, and only a balanced run drains the combs" {
  expect Spin { run: :trial, pull: Vector {}, seconds: F64(each(0..=3)) }.uncovered() == 0.0
  expect Run.all.map(run => Spin { run, pull: Vector {}, seconds: 7.0 }.drained())
    == [0.0, 0.0, 1.0]
}

test "there's a thump for each turn" {
  times = Spin { run: :trial, pull: Vector { x: 1.0 } }.turn_times()
  expect times.size == 3 and times[1].is_near(1.3, 0.011)
}
