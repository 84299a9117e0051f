import ./layouts { Layout }

test "moving a piece moves that one, and moving it back restores the plan" {
  plan = Layout.peaks.plan()
  piece = each(Piece.tie(2), Piece.pole(2), Piece.table(2))
  after = moved(plan, piece, Spot { x: 25, y: 50 })
  expect piece.spot_in(after) == Spot { x: 25, y: 50 }
  expect moved(after, piece, piece.spot_in(plan)) == plan
}

test "any height is brought within the piece's range" (height: Int) {
  plan = Layout.peaks.plan()
  expect raised_to(plan, :tie(1), height).rig.ties[1].height == height.clamp(0, 400)
  expect raised_to(plan, :pole(1), height).rig.poles[1].height == height.clamp(150, 600)
}

test "the last three tie-downs can't be removed" {
  triangle = without(Layout.sail.plan(), :tie(1))
  expect triangle.rig.ties.map(tie => tie.spot.x) == [550, 1700, 500]
  expect without(triangle, :tie(0)) == triangle
}

test "turning a long table twice puts it back, and a round one doesn't turn" {
  plan = Layout.peaks.plan()
  expect turned(plan, :table(0)).tables[0].is_turned
  expect turned(turned(plan, :table(0)), :table(0)) == plan and turned(plan, :table(1)) == plan
}
