import random
import ../furniture { Kind }
import ../layouts { Layout }
import ../plan { Wind }
import ../samples { survey_of }
import ./spots { are_apart, squared_distance }

test "a dry table is already in the nearest dry spot" {
  plan = Layout.garden.plan()
  expect dry_spot(plan, 1, survey_of(plan)) == plan.tables[1].spot
}

test "there's no dry spot under a canopy that's too low to stand in" {
  plan = Plan { ..Layout.sail.plan(), standing_height: 250, wind: :gusty }
  var low = plan
  for edit tie in low.rig.ties { tie.height = min(tie.height, 240) }

  expect dry_spot(low, 0, survey_of(low)) is none
}

test "a dry spot has room to stand all over the table, and is clear of poles and other tables" {
  var plan = Plan { ..Layout.garden.plan(), standing_height: each(200, 230) }
  survey = survey_of(plan)

  // Each table starts on the pole, so they all want the same place.
  for edit table in plan.tables { table.spot = Spot { x: 775, y: 775 } }

  for index in 0..3 {
    plan.tables[index].spot = dry_spot(plan, index, survey) else panic("there's room for three")
    table = plan.tables[index]
    expect (threats_to(table, survey, plan).headroom else 0.0) >= F64(plan.standing_height)
    expect not table.is_near(plan.rig.poles[0].spot, 40)
    expect plan.tables[..index].all(other => are_apart(other, table))
  }
}

test "a table isn't put on a pole, even if that's the nearest dry spot" {
  cake = Table { name: "Cake", kind: :cake, spot: Spot { x: 775, y: 775 } }
  plan = Plan { ..Layout.garden.plan(), tables: [cake] }

  // The cake's radius is 55 cm and the pole needs 40, so the nearest free corner is a meter away.
  spot = dry_spot(plan, 0, survey_of(plan)) else panic("there's room")
  expect squared_distance(spot, cake.spot) == 100 * 100
}

// A slow model of a table's search, which judges every free corner of the lawn in full.
fn nearest_slowly(plan: Plan, index: Size, is_turned: Bool, survey: Survey) -> Table? {
  start = plan.tables[index]
  if start.kind.is_round and is_turned != start.is_turned { return none }
  var best: Table? = none, least = Int.max_value()
  for y in 0..=1500 by 25 {
    for x in 0..=2200 by 25 {
      table = Table { ..start, spot: Spot { x, y }, is_turned }
      distance = (x - start.spot.x).pow(2) + (y - start.spot.y).pow(2)
      if distance >= least or plan.rig.poles.any(pole => table.is_near(pole.spot, 40)) { continue }
      others = plan.tables[..index] + plan.tables[index + 1..]
      if others.any(other => not are_apart(table, other)) { continue }
      if threats_to(table, survey, plan).status() == :dry { (best, least) = (table, distance) }
    }
  }

  best
}

// A slow model of a press. The tables are tried in order as they lie, again and again. When none
// can move, the first that can if it's turned does, and it all begins again.
fn rearranged_slowly(take plan: Plan, survey: Survey) -> Rearranged {
  var left = List<Size>()
  for index in 0..plan.tables.size {
    if threats_to(plan.tables[index], survey, plan).status() != :dry { left.push(index) }
  }

  var may_turn = false
  loop {
    waiting = copy left
    for index in waiting {
      is_turned = plan.tables[index].is_turned != may_turn
      plan.tables[index] = nearest_slowly(plan, index, is_turned, survey) else continue
      left.retain(other => other != index)
      if may_turn { break }
    }

    if left == waiting and may_turn { return Rearranged { plan, stuck: left } }
    may_turn = left == waiting
  }
}

test "a press does as a slow model does, and names no table that has a spot in the plan it leaves" {
  set_time_limit(3m)

  // There's room to stand for just a few of the tables. In about one plan in thirty, a move frees
  // a spot for an earlier table, so this draws many for each tent.
  (layout, standing_height) = (each(Layout.all), each(230, 250))
  var plan = Plan { ..layout.plan(), standing_height }
  survey = survey_of(plan)
  var rng = random.new(1)
  for _ in 0..40 {
    (plan.wind, plan.walls) = (Wind.all[rng.below(3)], [rng.below(4)])
    plan.tables = List.filled_by(4 + rng.below(9), _ => {
      kind = Kind.all[rng.below(4)]
      spot = Spot { x: 400 + 25 * rng.below(48), y: 350 + 25 * rng.below(32) }
      Table { name: "Guests", kind, spot, is_turned: not kind.is_round and rng.below(2) == 1 }
    })

    next = with_dry_spots(plan, survey)
    for index in next.stuck {
      expect [false, true].all(
        is_turned => nearest_slowly(next.plan, index, is_turned, survey) is none
      )
    }

    expect next == rearranged_slowly(plan, survey)
    expect with_dry_spots(next.plan, survey) == next
  }
}

test "of four tables on one spot in a gust, none that's left has a spot either way round" {
  var plan = Plan { ..Layout.sail.plan(), standing_height: 210, wind: :gusty, walls: [1] }
  plan.rig.ties[0].height = 140
  plan.tables = [Kind.buffet, :buffet, :bar, :bar][..].map(kind => {
    Table { name: "Guests", kind, spot: Spot { x: 1300, y: 850 } }
  })

  next = with_dry_spots(plan, survey_of(plan))
  expect next == rearranged_slowly(plan, survey_of(plan))
  expect next.plan.tables.any(table => table.is_turned)
}
