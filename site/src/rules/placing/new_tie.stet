// Where a new tie-down goes.
import ../pieces
import ../plan { Plan }
import ../rig { Tie }
import ../walls
import ./spots { squared_distance }

// The new tie-down goes halfway along an edge, and follows the one that starts it.
pub fn with_tie(take plan: Plan, edge: Size) -> Plan {
  require plan.rig.ties.size < rig.most_ties

  (start, end) = (plan.rig.ties[edge], plan.rig.ties[plan.rig.tie_after(edge)])
  spot = ((start.spot.point() + end.spot.point()) / 2.0).snapped()
  height = pieces.nearest_height(F64(start.height + end.height) / 2.0).clamp(0, rig.highest_tie)
  hung = walls.after_adding_tie(plan, edge)
  plan.rig.ties.insert(edge + 1, Tie { spot, height })
  plan.walls = hung
  plan
}

pub fn longest_edge(plan: Plan) -> Size {
  lengths = List.filled_by(plan.rig.ties.size, edge => {
    squared_distance(plan.rig.ties[edge].spot, plan.rig.ties[plan.rig.tie_after(edge)].spot)
  })

  lengths.find(lengths.max() else 0) else 0
}
