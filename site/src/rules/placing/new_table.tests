import ../lawn { Spot }
import ../layouts { Layout }
import ../rig { Rig }
import ../samples { courtyard, survey_of, tie }
import ../threats { threats_to }
import ./spots { are_apart }

test "new tables get names and places of their own" {
  var plan = Layout.garden.plan()
  for kind in [Kind.dining, :buffet, :buffet, :dining] { plan = with_table(plan, kind) }

  expect plan.tables[6..].map(table => table.name).join(", ")
    == "Table 4, Buffet 2, Buffet 3, Table 5"
  for i in 6..10 {
    expect plan.tables[..i].all(other => are_apart(other, plan.tables[i]))
  }
}

test "a new table isn't put out in an open courtyard" {
  plan = with_table(courtyard(), :cake)
  expect threats_to(plan.tables[0], survey_of(plan), plan).cover == :covered
}

test "a new table may go behind a wall, where the wind would otherwise reach it" {
  // In a gust, only the very middle of this tent is out of reach, and a table is already there.
  rig = Rig { ties: [tie(800, 450), tie(1400, 450), tie(1400, 1050), tie(800, 1050)] }
  plan = with_table(Plan { rig, walls: [1], wind: :gusty }, :cake)
  expect with_table(plan, :cake).tables[1].spot == Spot { x: 1275, y: 750 }
  expect with_table(Plan { ..plan, walls: [] }, :cake).tables[1].spot == Spot { x: 1100, y: 575 }
}
