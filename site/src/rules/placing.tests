import random
import ./layouts { Layout }
import ./plan { Wind }
import ./samples { oblong_rig, pole, row_of, settled, survey_of, tie, two_puddle_rig }

test "a new tie-down is halfway along its span, even on the last" {
  plan = Layout.sail.plan()
  expect longest_span(plan) == 2
  expect with_tie(plan, 3).rig.ties[4] == Tie { spot: Spot { x: 525, y: 725 }, height: 260 }
}

test "a new pole goes under the puddle, clear of the cake, and drains it" {
  before = Layout.garden.plan()
  after = with_pole(before, survey_of(before))
  pole = after.rig.poles[1]
  expect squared_distance(pole.spot, survey_of(before).puddles[0].deepest) < 50 * 50
  expect not before.tables[5].is_near(pole.spot, 40)
  expect settled(after.rig).contact_of(pole) == :holds_fabric
  expect survey_of(after).puddles.is_empty()
}

test "new tables get names and places of their own" {
  var plan = Layout.garden.plan()
  for kind in [Kind.dining, :buffet, :buffet, :dining] { plan = with_table(plan, kind) }

  expect plan.tables[6..].map(table => table.name).join(", ")
    == "Table 4, Buffet 2, Buffet 3, Table 5"
  for i in 6..10 {
    expect plan.tables[..i].all(other => are_apart(other, plan.tables[i]))
  }
}

test "a dry table is already in the nearest dry spot" {
  plan = Layout.garden.plan()
  expect dry_spot(plan, 1, survey_of(plan)) == plan.tables[1].spot
}

test "there's no dry spot under a canopy that's too low to stand in" {
  plan = Plan { ..Layout.sail.plan(), standing_height: 250, wind: :gusty }
  var low = plan
  for edit tie in low.rig.ties { tie.height = min(tie.height, 240) }

  expect dry_spot(low, 0, survey_of(low)) is none
}

test "a dry spot has room to stand all over the table, and is clear of poles and other tables" {
  var plan = Plan { ..Layout.garden.plan(), standing_height: each(200, 230) }
  survey = survey_of(plan)

  // Each table starts on the pole, so they all want the same place.
  for edit table in plan.tables { table.spot = Spot { x: 775, y: 775 } }

  for index in 0..3 {
    plan.tables[index].spot = dry_spot(plan, index, survey) else panic("there's room for three")
    table = plan.tables[index]
    expect (threats_to(table, survey, plan).headroom else 0.0) >= F64(plan.standing_height)
    expect not table.is_near(plan.rig.poles[0].spot, 40)
    expect plan.tables[..index].all(other => are_apart(other, table))
  }
}

test "a table isn't put on a pole, even if that's the nearest dry spot" {
  cake = Table { name: "Cake", kind: :cake, spot: Spot { x: 775, y: 775 } }
  plan = Plan { ..Layout.garden.plan(), tables: [cake] }

  // The cake's radius is 55 cm and the pole needs 40, so the nearest free corner is a meter away.
  spot = dry_spot(plan, 0, survey_of(plan)) else panic("there's room")
  expect squared_distance(spot, cake.spot) == 100 * 100
}

// A slow model of a table's search, which judges every free corner of the lawn in full.
fn nearest_slowly(plan: Plan, index: Size, is_turned: Bool, survey: Survey) -> Table? {
  start = plan.tables[index]
  if start.kind.is_round and is_turned != start.is_turned { return none }
  var best: Table? = none, least = Int.max_value()
  for y in 0..=1500 by 25 {
    for x in 0..=2200 by 25 {
      table = Table { ..start, spot: Spot { x, y }, is_turned }
      distance = (x - start.spot.x).pow(2) + (y - start.spot.y).pow(2)
      if distance >= least or plan.rig.poles.any(pole => table.is_near(pole.spot, 40)) { continue }
      others = plan.tables[..index] + plan.tables[index + 1..]
      if others.any(other => not are_apart(table, other)) { continue }
      if threats_to(table, survey, plan).status() == :dry { (best, least) = (table, distance) }
    }
  }

  best
}

// A slow model of a press. The tables are tried in order as they lie, again and again. When none
// can move, the first that can if it's turned does, and it all begins again.
fn rearranged_slowly(take plan: Plan, survey: Survey) -> Rearranged {
  var left = List<Size>()
  for index in 0..plan.tables.size {
    if threats_to(plan.tables[index], survey, plan).status() != :dry { left.push(index) }
  }

  var may_turn = false
  loop {
    waiting = copy left
    for index in waiting {
      is_turned = plan.tables[index].is_turned != may_turn
      plan.tables[index] = nearest_slowly(plan, index, is_turned, survey) else continue
      left.retain(other => other != index)
      if may_turn { break }
    }

    if left == waiting and may_turn { return Rearranged { plan, stuck: left } }
    may_turn = left == waiting
  }
}

test "a press does as a slow model does, and names no table that has a spot in the plan it leaves" {
  set_time_limit(3m)

  // There's room to stand for just a few of the tables. In about one plan in thirty, a move frees
  // a spot for an earlier table, so this draws many for each tent.
  (layout, standing_height) = (each(Layout.all), each(230, 250))
  var plan = Plan { ..layout.plan(), standing_height }
  survey = survey_of(plan)
  var rng = random.new(1)
  for _ in 0..40 {
    (plan.wind, plan.walls) = (Wind.all[rng.below(3)], [rng.below(4)])
    plan.tables = List.filled_by(4 + rng.below(9), _ => {
      kind = Kind.all[rng.below(4)]
      spot = Spot { x: 400 + 25 * rng.below(48), y: 350 + 25 * rng.below(32) }
      Table { name: "Guests", kind, spot, is_turned: not kind.is_round and rng.below(2) == 1 }
    })

    next = with_dry_spots(plan, survey)
    for index in next.stuck {
      expect [false, true].all(
        is_turned => nearest_slowly(next.plan, index, is_turned, survey) is none
      )
    }

    expect next == rearranged_slowly(plan, survey)
    expect with_dry_spots(next.plan, survey) == next
  }
}

test "of four tables on one spot in a gust, none that's left has a spot either way round" {
  var plan = Plan { ..Layout.sail.plan(), standing_height: 210, wind: :gusty, walls: [1] }
  plan.rig.ties[0].height = 140
  plan.tables = [Kind.buffet, :buffet, :bar, :bar][..].map(kind => {
    Table { name: "Guests", kind, spot: Spot { x: 1300, y: 850 } }
  })

  next = with_dry_spots(plan, survey_of(plan))
  expect next == rearranged_slowly(plan, survey_of(plan))
  expect next.plan.tables.any(table => table.is_turned)
}

test "a new pole goes under the larger of two puddles" {
  x = each(1000, 1200)
  plan = Plan { rig: Rig { ..two_puddle_rig(), poles: [pole(x, 750, 400)] } }
  added = with_pole(plan, survey_of(plan)).rig.poles[1]
  expect if x == 1000 { added.spot.x > 1500 } else { added.spot.x < 700 }
}

test "a new pole is the shortest that drains the puddle, on the lawn's own slope" {
  plan = Plan { ..Layout.garden.plan(), slope: Slope { to_right: each(-3, 0, 1) } }
  var after = with_pole(plan, survey_of(plan))
  expect survey_of(after).puddles.is_empty()
  lift = F64(after.rig.poles[1].height)
    - (survey_of(plan).fabric.headroom_at(after.rig.poles[1].spot.point()) else 0.0)
  after.rig.poles[1].height -= 50
  expect lift < 125.0 or not survey_of(after).puddles.is_empty()
}

test "with no puddle to prop up, a new pole keeps a meter from the others" {
  plan = Layout.peaks.plan()
  added = with_pole(plan, survey_of(plan)).rig.poles[3]
  expect squared_distance(added.spot, plan.rig.poles[1].spot) == 100 * 100
}

test "where the toolbar's pole helps, propping up a puddle adds that same one" {
  plan = each(Layout.garden.plan(), Plan { rig: two_puddle_rig() })
  expect with_prop(plan, survey_of(plan), []) == with_pole(plan, survey_of(plan))
}

test "propping up a puddle adds one pole and leaves less water, or else does nothing" (
  lifts: [samples.Nudge; 6],
  shift: samples.Corner,
  tension: rig.Tension,
  fall: samples.Nudge,
) {
  set_time_limit(2m)
  var plan = Plan { rig: Rig { ..oblong_rig(), tension }, slope: Slope { to_right: fall / 2 } }
  for i, lift in lifts { plan.rig.ties[i].height += 10 * lift }

  plan.rig.poles = [pole(1900 + 25 * shift.right, 500 + 25 * shift.down, 450 + 25 * shift.lift)]
  before = survey_of(plan)
  if before.puddles.is_empty() { return }
  var next = with_prop(plan, before, []) else {
    // It only gives up if the toolbar's pole wouldn't have helped either.
    expect survey_of(with_pole(plan, before)).liters() >= before.liters()
    return
  }

  after = survey_of(next)
  expect after.puddles.is_empty()
    or after.puddles.sum(puddle => puddle.liters) < before.puddles.sum(puddle => puddle.liters)
  expect next.rig.poles.pop() is not none and next == plan
}

// The height of the pole that props up the garden's puddle, where the fabric is 2.1 m high.
fn garden_prop(rows: [PoleRow]) -> Int? {
  plan = Layout.garden.plan()
  with_prop(plan, survey_of(plan), rows).map(next => next.rig.poles[1].height)
}

test "a prop comes from whichever row helps, however far that is from the five usual heights" {
  height = each(215, 400, 600)
  expect garden_prop([row_of(9, 100), row_of(9, 150), row_of(1, 460), row_of(9, height)]) == height
}

test "a prop can be a pole that a tie-down gives up for a spare one that's too short" {
  rows = [row_of(1, 100, 400), row_of(1, 460), row_of(6, 200, 280), row_of(2, 100)]
  expect garden_prop(rows) is none
  expect garden_prop(rows + [row_of(1, 120)]) is some(height) and 300 <= height <= 400
}

test "a prop never takes a tie-down's pole, though poles are served first" {
  expect garden_prop([row_of(8, 100, 400), row_of(1, 460), row_of(1, 50)]) is none
}

test "a support that has no pole doesn't stop a prop, and a kit with every height changes nothing" {
  expect garden_prop([row_of(1, 400)]) == 400
  expect garden_prop([row_of(30, 5, 600)]) == garden_prop([])
}

// A tent round three sides of a courtyard, which is open from this far down the plan.
fn courtyard(back: Int = 600, left: Int = 700, right: Int = 1500) -> Plan {
  ties = [
    tie(100, 50), tie(2100, 50), tie(2100, 1400), tie(right, 1400),
    tie(right, back), tie(left, back), tie(left, 1400), tie(100, 1400),
  ]
  Plan { rig: Rig { ties, tension: :tight }, slope: Slope { to_front: 10 } }
}

test "a new pole isn't stood in an open courtyard" {
  plan = with_pole(courtyard(), survey_of(courtyard()))
  expect settled(plan.rig).contact_of(plan.rig.poles[0]) == :holds_fabric
}

test "a new table isn't put out in an open courtyard" {
  plan = with_table(courtyard(), :cake)
  expect threats_to(plan.tables[0], survey_of(plan), plan).cover == :covered
}

test "while a tent has room, each new piece goes under it, with a verdict or without" (
  shape: [samples.Nudge; 3],
  kinds: [Kind; 2],
  has_verdict: Bool,
) {
  set_time_limit(2m)
  var plan = courtyard(800 + 50 * shape[0], 700 + 50 * shape[1], 1500 + 50 * shape[2])
  for kind in kinds { plan = with_table(plan, kind) }

  plan = with_pole(plan, if has_verdict { survey_of(plan) } else { none })
  survey = survey_of(plan)
  expect survey.fabric.contact_of(plan.rig.poles[0]) == :holds_fabric
  expect plan.tables.all(table => threats_to(table, survey, plan).cover == :covered)
}

test "a new table may go behind a wall, where the wind would otherwise reach it" {
  // In a gust, only the very middle of this tent is out of reach, and a table is already there.
  rig = Rig { ties: [tie(800, 450), tie(1400, 450), tie(1400, 1050), tie(800, 1050)] }
  plan = with_table(Plan { rig, walls: [1], wind: :gusty }, :cake)
  expect with_table(plan, :cake).tables[1].spot == Spot { x: 1275, y: 750 }
  expect with_table(Plan { ..plan, walls: [] }, :cake).tables[1].spot == Spot { x: 1100, y: 575 }
}
