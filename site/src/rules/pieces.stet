// The things in a plan that can be picked up, and the changes that can be made to one.
import ./lawn { Spot }
import ./plan { Plan }
import ./rig
import ./walls

// Each holds an index into one of the plan's lists.
pub type Piece = tie(Size) | pole(Size) | table(Size)

pub const height_step = 5

pub fn nearest_height(cm: F64) -> Int {
  (cm / F64(height_step)).round().to_int_clamped(-1000, 1000) * height_step
}

// The id of its handle on the plan.
pub fn Piece.id(self) -> HtmlName {
  match self {
    :tie(index) => "tie-{index}"
    :pole(index) => "pole-{index}"
    :table(index) => "table-{index}"
  }
}

pub fn Piece.is_in(self, plan: Plan) -> Bool {
  match self {
    :tie(index) => index < plan.rig.ties.size
    :pole(index) => index < plan.rig.poles.size
    :table(index) => index < plan.tables.size
  }
}

pub fn counts_in(plan: Plan) -> (Size, Size, Size) {
  (plan.rig.ties.size, plan.rig.poles.size, plan.tables.size)
}

pub fn Piece.name_in(self, plan: Plan) -> Text {
  match self {
    :tie(index) => "Tie-down {rig.tie_letter(index)}"
    :pole(index) => "Pole {index + 1}"
    :table(index) => plan.tables[index].name
  }
}

pub fn Piece.spot_in(self, plan: Plan) -> Spot {
  match self {
    :tie(index) => plan.rig.ties[index].spot
    :pole(index) => plan.rig.poles[index].spot
    :table(index) => plan.tables[index].spot
  }
}

// A table has no height to set.
pub fn Piece.height_in(self, plan: Plan) -> Int? {
  match self {
    :tie(index) => plan.rig.ties[index].height
    :pole(index) => plan.rig.poles[index].height
    :table(_) => none
  }
}

pub fn moved(take plan: Plan, piece: Piece, spot: Spot) -> Plan {
  match piece {
    :tie(index) => plan.rig.ties[index].spot = spot
    :pole(index) => plan.rig.poles[index].spot = spot
    :table(index) => plan.tables[index].spot = spot
  }

  plan
}

// A height that's out of range gives the nearest that's allowed.
pub fn raised_to(take plan: Plan, piece: Piece, height: Int) -> Plan {
  match piece {
    :tie(index) => plan.rig.ties[index].height = height.clamp(0, rig.highest_tie)
    :pole(index) => plan.rig.poles[index].height = height.clamp(rig.shortest_pole, rig.tallest_pole)
    :table(_) => {}
  }

  plan
}

pub fn turned(take plan: Plan, piece: Piece) -> Plan {
  if piece is :table(index) and not plan.tables[index].kind.is_round {
    plan.tables[index].is_turned = not plan.tables[index].is_turned
  }

  plan
}

pub fn Piece.can_leave(self, plan: Plan) -> Bool {
  self is not :tie(_) or plan.rig.ties.size > rig.fewest_ties
}

pub fn without(take plan: Plan, piece: Piece) -> Plan {
  // Only that piece goes, and the others keep their order.
  claim result.rig.ties
    == if piece is :tie(i) and piece.can_leave(old plan) {
      all_but(old plan.rig.ties, i)
    } else {
      old plan.rig.ties
    }

  claim result.rig.poles
    == if piece is :pole(i) { all_but(old plan.rig.poles, i) } else { old plan.rig.poles }
  claim result.tables
    == if piece is :table(i) { all_but(old plan.tables, i) } else { old plan.tables }

  if not piece.can_leave(plan) { return plan }
  match piece {
    :tie(index) => {
      plan.walls = walls.after_removing_tie(plan, index)
      _ = plan.rig.ties.remove(index)
    }
    :pole(index) => _ = plan.rig.poles.remove(index)
    :table(index) => _ = plan.tables.remove(index)
  }

  plan
}

spec fn all_but<T>(items: [T], index: Int) -> [T] {
  if 0 <= index < items.size { items[..index] + items[index + 1..] } else { items }
}
