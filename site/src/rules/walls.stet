// Side walls, each of which hangs from one edge of the hem.
import ./hem { Part }
import ./plan { Plan }

pub fn is_walled(plan: Plan, part: Part) -> Bool {
  claim result == has_wall_at(plan, part)

  match part {
    :on_edge(edge) => plan.walls.has(edge)
    :at_tie(index) => plan.walls.has(index) and plan.walls.has(plan.rig.tie_before(index))
  }
}

// The point at a tie-down is walled only if the edges that start and end there both are.
pub spec fn has_wall_at(plan: Plan, part: Part) -> Bool {
  match part {
    :on_edge(edge) => plan.walls.has(edge)
    :at_tie(index) => plan.walls.has(index) and every edge in 0..plan.rig.ties.size {
      if plan.rig.tie_after(edge) == index { plan.walls.has(edge) }
    }
  }
}

pub fn with_wall(take plan: Plan, edge: Size, is_hung: Bool) -> Plan {
  claim differ_only_in_walls(old plan, result)
  claim every other in 0..result.rig.ties.size {
    result.walls.has(other) == if other == edge { is_hung } else { old plan.walls.has(other) }
  }

  plan.walls = edges_where(plan.rig.ties.size, other => if other == edge {
    is_hung
  } else {
    plan.walls.has(other)
  })

  plan
}

// The same walls, with each listed once and in order.
pub fn tidied(take plan: Plan) -> Plan {
  claim differ_only_in_walls(old plan, result)
  claim every edge in 0..result.rig.ties.size { result.walls.has(edge) == old plan.walls.has(edge) }
  claim every i in 1..result.walls.size { result.walls[i - 1] < result.walls[i] }

  plan.walls = edges_where(plan.rig.ties.size, edge => plan.walls.has(edge))
  plan
}

pub spec fn differ_only_in_walls(before: Plan, after: Plan) -> Bool {
  after == Plan { ..before, walls: after.walls }
}

// The walls once a new tie-down has split an edge. Both halves are as the whole was.
pub fn after_adding_tie(plan: Plan, split: Size) -> List<Size> {
  edges_where(
    plan.rig.ties.size + 1,
    edge => plan.walls.has(if edge <= split { edge } else { edge - 1 }),
  )
}

// The walls once a tie-down has gone. Its two edges become one, which needs both their walls.
pub fn after_removing_tie(plan: Plan, gone: Size) -> List<Size> {
  edges_where(plan.rig.ties.size - 1, edge => {
    start = if edge < gone { edge } else { edge + 1 }
    plan.walls.has(start) and (plan.rig.tie_after(start) != gone or plan.walls.has(gone))
  })
}

// They're kept in order, so that plans with the same walls are equal.
fn edges_where(count: Size, has_wall: fn(Size) -> Bool) -> List<Size> {
  List.filled_by(count, edge => Size(edge)).filter(has_wall)
}
