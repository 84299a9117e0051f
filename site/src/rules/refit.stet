// Changing a pitch's heights to suit the poles in a kit.
import ./kit { PoleRow }
import ./loadout { heights_of, shares_of, supplies, support_at }
import ./pieces { Piece }
import ./plan { Plan }
import ./rig { Rig }

const most_change = 100

// In the list's order, each support that has no pole takes the nearest height at which it can have
// one, if there's such a height near enough.
pub fn with_own_poles(take plan: Plan, rows: [PoleRow]) -> Plan {
  for index, height in heights_of(plan.rig) {
    if supplies(plan.rig, rows)[index] != :no_pole { continue }
    piece = support_at(plan.rig, index)
    for nearby in heights_to_try(piece, height, rows) {
      next = pieces.raised_to(plan, piece, nearby)
      if serves_one_more(plan.rig, next.rig, index, rows) {
        plan = next
        break
      }
    }
  }

  plan
}

// Each is the nearest that one row reaches. The nearest of them is first, and then the taller.
fn heights_to_try(piece: Piece, height: Int, rows: [PoleRow]) -> List<Int> {
  rows
    .map(row => row.nearest_to(height))
    .filter(it => (it - height).abs() <= most_change and is_allowed(piece, it))
    .sorted_by(it => ((it - height).abs(), -it))
}

fn is_allowed(piece: Piece, height: Int) -> Bool {
  if piece is :pole(_) { height >= rig.shortest_pole } else { height <= rig.highest_tie }
}

fn serves_one_more(before: Rig, after: Rig, index: Size, rows: [PoleRow]) -> Bool {
  shares = shares_of(after, rows)
  for other, share in shares_of(before, rows) {
    if share is not none and shares[other] is none { return false }
  }

  shares[index] is not none
}
