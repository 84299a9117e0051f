import ./layouts { Layout }
import ./samples { settled }

fn survey_of(plan: Plan) -> Survey {
  Survey.of(settled(plan.rig), plan.slope) else panic("it has settled")
}

test "a new tie-down is halfway along its span, even on the last" {
  plan = Layout.sail.plan()
  expect longest_span(plan) == 2
  expect with_tie(plan, 3).rig.ties[4] == Tie { spot: Spot { x: 525, y: 725 }, height: 260 }
}

test "a new pole goes under the puddle, clear of the cake, and drains it" {
  before = Layout.garden.plan()
  after = with_pole(before, survey_of(before))
  pole = after.rig.poles[1]
  expect squared_distance(pole.spot, survey_of(before).puddles[0].deepest) < 50 * 50
  expect not before.tables[5].is_near(pole.spot, 40)
  expect settled(after.rig).contact_of(pole) == :holds_fabric
  expect survey_of(after).puddles.is_empty()
}

test "new tables get names and places of their own" {
  var plan = Layout.garden.plan()
  for kind in [Kind.dining, :buffet, :buffet, :dining] { plan = with_table(plan, kind) }

  expect plan.tables[6..].map(table => table.name).join(", ")
    == "Table 4, Buffet 2, Buffet 3, Table 5"
  for i in 6..10 {
    expect plan.tables[..i].all(other => are_apart(other, plan.tables[i]))
  }
}

test "a dry table is already in the nearest dry spot" {
  plan = Layout.garden.plan()
  expect dry_spot(plan, 1, survey_of(plan)) == plan.tables[1].spot
}

test "there's no dry spot under a canopy that's too low to stand in" {
  plan = Plan { ..Layout.sail.plan(), standing_height: 250, wind: :gusty }
  var low = plan
  for edit tie in low.rig.ties { tie.height = min(tie.height, 240) }

  expect dry_spot(low, 0, survey_of(low)) is none
}
