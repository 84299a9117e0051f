// What walls can and can't do for a table.
part of threats

// More walls never make a table's verdict worse, and do nothing about its puddles or its room.
pub proof fn walls_only_help(table: Table, survey: Survey, before: Plan, after: Plan) {
  require walls.differ_only_in_walls(before, after)
  require every edge in before.walls { after.walls.has(edge) }

  spec was = threats_to(table, survey, before)
  spec now = threats_to(table, survey, after)
  claim Int(now.status()) <= Int(was.status())
  claim now.puddles == was.puddles and now.poles == was.poles and now.is_low == was.is_low
  claim identical(now.headroom, was.headroom)

  prove every part: Part {
    if walls.has_wall_at(before, part) { walls.has_wall_at(after, part) }
  }
}

// With no walls, or with none that it's behind, a table gets all that the wind can carry to it.
pub proof fn only_walls_shelter(table: Table, survey: Survey, plan: Plan) {
  require plan.walls.is_empty() or not is_under_canopy(table, survey.fabric.mesh)

  spec found = threats_to(table, survey, plan)
  claim every drip in survey.drips {
    found.drips.has(drip) == table.is_near(drip.spot, plan.wind.reach)
  }

  claim (found.cover == :covered)
    == (survey.fabric.mesh.cell_over(table.spot.point()) is not none
      and every knot in survey.fabric.mesh.knots { not table.is_near(knot.spot, plan.wind.reach) })
}
