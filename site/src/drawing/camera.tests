import ../rules/samples { square_rig }

fn seen(angle: Angle, x: F64, y: F64, level: F64) -> (F64, F64) {
  point = Camera(square_rig(), angle).see(Point { x, y }, level)
  (point.x.round(), point.y.round())
}

test "from the bottom of the plan, right is right, near is low and high is up" {
  front = Angle { turn: 0.0, tilt: 30.0 }
  expect seen(front, 1100.0, 700.0, 0.0) == (670.0, 500.0)
  expect seen(front, 1000.0, 800.0, 0.0) == (600.0, 535.0)
  expect seen(front, 1000.0, 700.0, 100.0) == (600.0, 439.0)
}

test "from the right of the plan, its top is on the right" {
  side = Angle { turn: 90.0, tilt: 30.0 }
  expect seen(side, 1000.0, 600.0, 0.0) == (670.0, 500.0)
  expect seen(side, 1100.0, 700.0, 0.0) == (600.0, 535.0)
}
