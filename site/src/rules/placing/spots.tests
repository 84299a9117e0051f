import ../furniture { Kind }
import ../samples { Nudge, courtyard, survey_of }
import ../threats { threats_to }
import ./new_pole { with_pole }
import ./new_table { with_table }

test "while a tent has room, each new piece goes under it, with a verdict or without" (
  shape: [Nudge; 3],
  kinds: [Kind; 2],
  has_verdict: Bool,
) {
  set_time_limit(2m)
  var plan = courtyard(800 + 50 * shape[0], 700 + 50 * shape[1], 1500 + 50 * shape[2])
  for kind in kinds { plan = with_table(plan, kind) }

  plan = with_pole(plan, if has_verdict { survey_of(plan) } else { none })
  survey = survey_of(plan)
  expect survey.fabric.contact_of(plan.rig.poles[0]) == :holds_fabric
  expect plan.tables.all(table => threats_to(table, survey, plan).cover == :covered)
}
