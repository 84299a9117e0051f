// Changing a pitch's heights to suit the poles in a kit.
import ./kit { PoleRow }
import ./loadout { heights_of, shares_of, supplies, support_at }
import ./pieces { Piece }
import ./plan { Plan }
import ./rig { Rig }
import ./sharing

const most_change = 100

// In the list's order, each support that has no pole takes the nearest height at which it can have
// one, if there's such a height near enough.
pub fn with_own_poles(take plan: Plan, rows: [PoleRow]) -> Plan {
  claim differ_only_in_heights(old plan, result)
  claim is_improved(old plan.rig, result.rig, rows)

  for index in 0..heights_of(plan.rig).size { plan = with_pole_for(plan, index, rows) }

  plan
}

fn with_pole_for(take plan: Plan, index: Size, rows: [PoleRow]) -> Plan {
  require index < plan.rig.poles.size + plan.rig.ties.size
  claim differ_only_in_heights(old plan, result) and is_improved(old plan.rig, result.rig, rows)

  if supplies(plan.rig, rows)[index] != :no_pole { return plan }
  piece = support_at(plan.rig, index)
  was = shares_of(plan.rig, rows)
  for height in heights_to_try(piece, heights_of(plan.rig)[index], rows) {
    next = pieces.raised_to(plan, piece, height)
    if sharing.serves_one_more(was, shares_of(next.rig, rows), index) { return next }
  }

  plan
}

spec fn differ_only_in_heights(before: Plan, after: Plan) -> Bool {
  after == Plan { ..before, rig: after.rig }
    and after.rig.tension == before.rig.tension
    and after.rig.poles.size == before.rig.poles.size
    and after.rig.ties.size == before.rig.ties.size
    and (every i, pole in before.rig.poles { after.rig.poles[i].spot == pole.spot })
    and every i, tie in before.rig.ties { after.rig.ties[i].spot == tie.spot }
}

// No support loses its pole. A height only changes if it had no pole and now has one, and then by a
// meter at most, and neither to nor from the ground.
spec fn is_improved(before: Rig, after: Rig, rows: [PoleRow]) -> Bool {
  (was, now) = (shares_of(before, rows), shares_of(after, rows))
  heights_of(after).size == heights_of(before).size and every i, from in heights_of(before) {
    to = heights_of(after)[i]
    (was[i] is none or now[i] is not none)
      and if to != from {
        was[i] is none and now[i] is not none and (to - from).abs() <= 100 and from > 0 and to > 0
      }
  }
}

// Each is the nearest that one row reaches. The nearest of them is first, and then the taller.
fn heights_to_try(piece: Piece, height: Int, rows: [PoleRow]) -> List<Int> {
  claim every it in result {
    0 < it <= 600 and (it - height).abs() <= 100 and is_allowed(piece, it)
  }

  rows
    .map(row => row.nearest_to(height))
    .filter(it => (it - height).abs() <= most_change and is_allowed(piece, it))
    .sorted_by(it => ((it - height).abs(), -it))
}

fn is_allowed(piece: Piece, height: Int) -> Bool {
  if piece is :pole(_) { height >= rig.shortest_pole } else { height <= rig.highest_tie }
}
