import ../rules/samples { square_rig }

fn seen(angle: Angle, x: F64, y: F64, level: F64) -> (F64, F64) {
  point = Camera(square_rig(), Slope {}, angle).see(Point { x, y }, level)
  (point.x.round(), point.y.round())
}

test "from the bottom of the plan, right is right, near is low and high is up" {
  front = Angle { turn: 0.0, tilt: 30.0 }
  expect seen(front, 1100.0, 700.0, 0.0) == (670.0, 500.0)
  expect seen(front, 1000.0, 800.0, 0.0) == (600.0, 535.0)
  expect seen(front, 1000.0, 700.0, 100.0) == (600.0, 439.0)
}

test "from the right of the plan, its top is on the right" {
  side = Angle { turn: 90.0, tilt: 30.0 }
  expect seen(side, 1000.0, 600.0, 0.0) == (670.0, 500.0)
  expect seen(side, 1100.0, 700.0, 0.0) == (600.0, 535.0)
}

test "every support is in the picture from its foot to its marker, from any angle" (
  ties: [rig.Tie; 3],
  poles: [rig.Pole; 2],
  slope: Slope,
  turn: u16,
  tilt: i8,
) {
  camera =
    Camera(Rig { ties: ties[..], poles: poles[..] }, slope, Angle {}.moved_by(F64(turn), F64(tilt)))
  supports =
    ties[..].map(it => (it.spot, F64(it.height))) + poles[..].map(it => (it.spot, F64(it.height)))
  for (spot, length) in supports {
    ground = slope.ground_at(spot.point())
    (foot, top) = (camera.see(spot.point(), ground), camera.see(spot.point(), ground + length))

    // A marker is 42 wide, and reaches 48 above the top.
    expect 21.0 <= top.x <= width - 21.0 and top.y >= 48.0 and foot.y <= height
  }
}
