// Where a new table goes, and what it's called.
import ../furniture { Kind, Table }
import ../plan { Plan, most_tables }
import ../threats { cover_of }
import ./spots { first_under_fabric, is_free_for_table, spots_by_distance }

pub fn with_table(take plan: Plan, kind: Kind) -> Plan {
  require plan.tables.size < most_tables

  middle = plan.rig.middle().snapped()
  table = Table { name: unused_name(plan, kind), kind, spot: middle }
  free = spots_by_distance(middle).filter(spot => is_free_for_table(plan, Table { ..table, spot }))
  best = first_under_fabric(free, plan.rig, (mesh, spot) => {
    cover_of(Table { ..table, spot }, mesh, plan) == :covered
  })

  plan.tables.push(Table { ..table, spot: best else middle })
  plan
}

fn unused_name(plan: Plan, kind: Kind) -> Text {
  var number = 1
  loop {
    name = if number == 1 and kind != :dining { "{kind.label}" } else { "{kind.label} {number}" }
    if not plan.tables.any(table => table.name == name) { return name }
    number += 1
  }
}
