import ./samples { square_rig, tie }

test "the hem passes through each tie-down, and curves in between them" {
  knots = knots_of(square_rig())
  expect knots.size == 160
  tied = knots.filter(knot => knot.is_tied())
  expect tied.map(knot => knot.spot) == square_rig().ties.map(corner => corner.spot)
  expect knots[20].spot == Spot { x: 1000, y: 260 }
  expect knots[60].spot == Spot { x: 1440, y: 700 }
}

test "an edge runs from its own tie-down to the next, and the last goes back to the first" {
  knots = knots_of(square_rig())
  expect along_edge(knots, 1) == List.filled_by(41, step => 40 + step)
  expect along_edge(knots, 3) == List.filled_by(40, step => 120 + step) + [0]
}

test "it curves inward whichever way the tie-downs go round" {
  knots = knots_of(Rig { ties: square_rig().ties.reversed() })
  expect knots[20].spot == Spot { x: 1000, y: 1140 }
}

test "a hem that crosses itself is refused" {
  bow = Rig { ties: [tie(500, 200), tie(1500, 200), tie(500, 1200), tie(1400, 1200)] }
  expect knots_of(bow) fails Tangle.hem_crosses_itself
}

test "a canopy so narrow that its curves meet is refused" {
  strip = Rig { ties: [tie(100, 200), tie(2100, 200), tie(2100, 350), tie(100, 350)] }
  expect knots_of(strip) fails Tangle.hem_crosses_itself
}

test "tie-downs in a straight line are refused" {
  y = each(0, 700)
  line = Rig { ties: [tie(100, y), tie(900, y), tie(1700, y)] }
  expect knots_of(line) fails Tangle.hem_crosses_itself
}

test "neighboring tie-downs have to be a meter apart, even the last and the first" {
  expect knots_of(Rig { ties: square_rig().ties + [tie(475, 275)] }) fails Tangle.ties_too_close(
    4,
    0,
  )
  expect knots_of(Rig { ties: square_rig().ties + [tie(500, 300)] }).size > 0
}

test "a meter is measured to the centimeter" {
  expect knots_of(Rig { ties: square_rig().ties + [tie(500, 299)] }) fails Tangle.ties_too_close(
    4,
    0,
  )
}

// The points of a segment, in steps of 1/840 of it. Two segments on a 3 by 3 grid can only meet at
// such a point, since they cross at a fraction whose denominator is at most 8.
fn points_on(a: Spot, b: Spot) -> Set<(Int, Int)> {
  Set.of(List.filled_by(841, i => (840 * a.x + i * (b.x - a.x), 840 * a.y + i * (b.y - a.y))))
}

test "two segments meet just when they share a point, even if they only touch" {
  var segments = List<(Spot, Spot, Set<(Int, Int)>)>()
  grid = List.filled_by(9, i => Spot { x: i % 3, y: i / 3 })
  for a in grid {
    for b in grid {
      if a != b { segments.push((a, b, points_on(a, b))) }
    }
  }

  for (a, b, first) in segments {
    for (c, d, second) in segments {
      expect do_meet(a, b, c, d) == first.any(it => second.has(it))
    }
  }
}
