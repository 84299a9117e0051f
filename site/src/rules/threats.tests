import ./furniture { Kind }
import ./lawn { Spot }
import ./layouts { Layout }
import ./rig { Rig }
import ./plan { Wind }
import ./samples { Sketch, pole, settled, square_rig, survey_of, tie, two_puddle_rig }

fn threats_under(rig: Rig, kind: Kind, x: Int, y: Int, is_turned: Bool = false) -> Threats {
  survey = survey_of(Plan { rig })
  threats_to(Table { name: "Test", kind, spot: Spot { x, y }, is_turned }, survey, Plan { rig })
}

test "a table is flagged under either of two puddles, and not between them" {
  found = [650, 1100, 1550].map(x => threats_under(two_puddle_rig(), :cake, x, 750))
  expect found.map(it => it.is_flagged()) == [true, false, true]
  expect found[0].puddles == [0] and found[2].puddles == [1]
}

test "a puddle and low fabric are found over the very end of a long table" {
  rig = Layout.garden.plan().rig
  lengthwise = threats_under(rig, :buffet, 1200, 850)
  expect lengthwise.puddles == [0] and 200.0 <= (lengthwise.headroom else 0.0) < 210.0
  turned = threats_under(rig, :buffet, 1200, 850, is_turned: true)
  expect not turned.is_flagged() and (turned.headroom else 0.0) >= 210.0
}

test "the cells over a table are those whose centers are within half a square of it" {
  // The buffet runs from 850 to 1150 across, and from 655 to 745 down. The cells just off its left
  // end are taken to be 12 cm away and those off its right end 13, and the next rows are 17 and 18.
  mesh = Mesh(square_rig())
  buffet = Table { name: "Buffet", kind: :buffet, spot: Spot { x: 1000, y: 700 } }
  cells = cells_above(buffet, mesh).map(node => mesh.cells[node])
  expect cells.size == 14 * 4 and cells.all(it => 33 <= it.column <= 46 and 26 <= it.row <= 29)
  turned = cells_above(Table { ..buffet, is_turned: true }, mesh).map(node => mesh.cells[node])
  expect turned.size == 4 * 14 and turned.all(it => 38 <= it.column <= 41 and 21 <= it.row <= 34)
  expect cells_above(Table { ..buffet, spot: Spot { x: 999, y: 700 } }, mesh).size == 13 * 4
}

test "a pole on a table's very edge is in it, even if it's too short to hold anything up" {
  // The buffet runs from 850 to 1150 across, and from 655 to 745 down.
  poles = [pole(1150, 745, 150), pole(1151, 700, 150), pole(1000, 654, 150), pole(900, 700, 500)]
  rig = square_rig(poles[..])
  found = threats_under(rig, :buffet, 1000, 700)
  expect settled(rig).contact_of(poles[0]) == :too_short
  expect found.poles == [0, 3] and found.status() == :no_room and not found.is_low
}

// The knots of the edges that have a wall, without a tied one that also ends an open edge.
fn walled_slowly(mesh: Mesh, plan: Plan) -> Set<Spot> {
  var spots = Set<Spot>()
  for i, knot in mesh.knots {
    previous = mesh.knots[(i - 1).floor_mod(mesh.knots.size)]
    if plan.walls.has(knot.edge) and plan.walls.has(previous.edge) { spots.add(knot.spot) }
  }

  spots
}

test "walls take away just their own edges' water, and only from tables that are behind them" (
  sketch: Sketch,
  is_hung: [Bool; 6],
) {
  set_time_limit(2m)
  rig = sketch.rig()
  survey = survey_of(Plan { rig })
  mesh = survey.fabric.mesh
  var plan = Plan { rig }
  for edge, it in is_hung { plan = walls.with_wall(plan, edge, it) }

  // Each table is somewhere on the line from a knot to the middle of the tent, or beyond the knot.
  walled = walled_slowly(mesh, plan)
  for i in 0..mesh.knots.size by 3 {
    inward = rig.middle() - mesh.knots[i].spot.point()
    point = mesh.knots[i].spot.point() + inward * (F64(i * 37 % 330 - 90) / inward.length())
    table = Table { name: "Test", kind: Kind.all[i % 4], spot: point.nearest_spot() }
    wind = Wind.all[i / 3 % 3]
    open = threats_to(table, survey, Plan { rig, wind })

    var expected = copy open
    if open.cover != :uncovered {
      expected.drips.retain(drip => not walled.has(drip.spot))
      near = mesh.knots.filter(knot => table.is_near(knot.spot, wind.reach))
      if near.all(knot => walled.has(knot.spot)) { expected.cover = :covered }
    }

    expect threats_to(table, survey, Plan { ..plan, wind }) == expected
  }
}

test "with a wall all round, a table across the hem or outside it is still splashed" {
  // The hem is at x = 1440 here, and the table's radius is 55.
  rig = square_rig([pole(1000, 700, 400)])
  survey = survey_of(Plan { rig })
  found = [1550, 1440, 1372, 1371].map(x => {
    cake = Table { name: "Cake", kind: :cake, spot: Spot { x, y: 700 } }
    threats_to(cake, survey, Plan { rig, walls: [0, 1, 2, 3], wind: :gusty })
  })

  expect found.map(it => it.cover) == [Cover.uncovered, :uncovered, :uncovered, :covered]
  expect found.map(it => it.drips.is_empty()) == [false, false, false, true]
}

test "the water that pours off a tie-down's very point is only kept out by both its walls" {
  rig = Rig { ties: [tie(500, 200, 0)] + square_rig().ties[1..] }
  survey = survey_of(Plan { rig })
  cake = Table { name: "Cake", kind: :cake, spot: Spot { x: 625, y: 325 } }
  choices: List<List<Size>> = [[0], [3], [0, 1, 2], [0, 3]]
  is_splashed = choices.map(hung => {
    threats_to(cake, survey, Plan { rig, walls: hung, wind: :gusty }).drips
      .any(drip => drip.spot == rig.ties[0].spot)
  })

  expect is_splashed == [true, true, true, false]
}
