import ../layouts { Layout }
import ../samples {
  Corner, Nudge, courtyard, oblong_rig, pole, row_of, settled, survey_of, two_puddle_rig,
}
import ./spots { squared_distance }

test "a new pole goes under the puddle, clear of the cake, and drains it" {
  before = Layout.garden.plan()
  after = with_pole(before, survey_of(before))
  pole = after.rig.poles[1]
  expect squared_distance(pole.spot, survey_of(before).puddles[0].deepest) < 50 * 50
  expect not before.tables[5].is_near(pole.spot, 40)
  expect settled(after.rig).contact_of(pole) == :holds_fabric
  expect survey_of(after).puddles.is_empty()
}

test "a new pole goes under the larger of two puddles" {
  x = each(1000, 1200)
  plan = Plan { rig: Rig { ..two_puddle_rig(), poles: [pole(x, 750, 400)] } }
  added = with_pole(plan, survey_of(plan)).rig.poles[1]
  expect if x == 1000 { added.spot.x > 1500 } else { added.spot.x < 700 }
}

test "a new pole is the shortest that drains the puddle, on the lawn's own slope" {
  plan = Plan { ..Layout.garden.plan(), slope: Slope { to_right: each(-3, 0, 1) } }
  var after = with_pole(plan, survey_of(plan))
  expect survey_of(after).puddles.is_empty()
  lift = F64(after.rig.poles[1].height)
    - (survey_of(plan).fabric.headroom_at(after.rig.poles[1].spot.point()) else 0.0)
  after.rig.poles[1].height -= 50
  expect lift < 125.0 or not survey_of(after).puddles.is_empty()
}

test "with no puddle to prop up, a new pole keeps a meter from the others" {
  plan = Layout.peaks.plan()
  added = with_pole(plan, survey_of(plan)).rig.poles[3]
  expect squared_distance(added.spot, plan.rig.poles[1].spot) == 100 * 100
}

test "where the toolbar's pole helps, propping up a puddle adds that same one" {
  plan = each(Layout.garden.plan(), Plan { rig: two_puddle_rig() })
  expect with_prop(plan, survey_of(plan), []) == with_pole(plan, survey_of(plan))
}

test "propping up a puddle adds one pole and leaves less water, or else does nothing" (
  lifts: [Nudge; 6],
  shift: Corner,
  tension: rig.Tension,
  fall: Nudge,
) {
  set_time_limit(2m)
  var plan = Plan { rig: Rig { ..oblong_rig(), tension }, slope: Slope { to_right: fall / 2 } }
  for i, lift in lifts { plan.rig.ties[i].height += 10 * lift }

  plan.rig.poles = [pole(1900 + 25 * shift.right, 500 + 25 * shift.down, 450 + 25 * shift.lift)]
  before = survey_of(plan)
  if before.puddles.is_empty() { return }
  var next = with_prop(plan, before, []) else {
    // It only gives up if the toolbar's pole wouldn't have helped either.
    expect survey_of(with_pole(plan, before)).liters() >= before.liters()
    return
  }

  after = survey_of(next)
  expect after.puddles.is_empty()
    or after.puddles.sum(puddle => puddle.liters) < before.puddles.sum(puddle => puddle.liters)
  expect next.rig.poles.pop() is not none and next == plan
}

// The height of the pole that props up the garden's puddle, where the fabric is 2.1 m high.
fn garden_prop(rows: [PoleRow]) -> Int? {
  plan = Layout.garden.plan()
  with_prop(plan, survey_of(plan), rows).map(next => next.rig.poles[1].height)
}

test "a prop comes from whichever row helps, however far that is from the five usual heights" {
  height = each(215, 400, 600)
  expect garden_prop([row_of(9, 100), row_of(9, 150), row_of(1, 460), row_of(9, height)]) == height
}

test "a prop can be a pole that a tie-down gives up for a spare one that's too short" {
  rows = [row_of(1, 100, 400), row_of(1, 460), row_of(6, 200, 280), row_of(2, 100)]
  expect garden_prop(rows) is none
  expect garden_prop(rows + [row_of(1, 120)]) is some(height) and 300 <= height <= 400
}

test "a prop never takes a tie-down's pole, though poles are served first" {
  expect garden_prop([row_of(8, 100, 400), row_of(1, 460), row_of(1, 50)]) is none
}

test "a support that has no pole doesn't stop a prop, and a kit with every height changes nothing" {
  expect garden_prop([row_of(1, 400)]) == 400
  expect garden_prop([row_of(30, 5, 600)]) == garden_prop([])
}

test "a new pole isn't stood in an open courtyard" {
  plan = with_pole(courtyard(), survey_of(courtyard()))
  expect settled(plan.rig).contact_of(plan.rig.poles[0]) == :holds_fabric
}
