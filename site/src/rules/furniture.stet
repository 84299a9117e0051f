// The tables that have to stay dry.
import json { Json }
import ./lawn { Spot }

// A round table's length and breadth are both its diameter.
pub table Kind | label: Str | length: Int | breadth: Int | is_round: Bool {
  buffet       | "Buffet"   | 300         | 90           | false
  bar          | "Bar"      | 200         | 80           | false
  dining       | "Table"    | 180         | 180          | true
  cake         | "Cake"     | 110         | 110          | true
}

pub const longest_name = 24

pub type Name = Text
  where not it.is_blank() and it.char_count() <= longest_name, "Give the table a short name."

// A table's length runs across the plan, unless it's turned.
pub data Table { name: Name, kind: Kind, spot: Spot, is_turned: Bool = false }

pub Kind is Json
pub Table is Json

pub fn Table.half_width(self) -> Int {
  (if @is_turned { @kind.breadth } else { @kind.length }) / 2
}

pub fn Table.half_depth(self) -> Int {
  (if @is_turned { @kind.length } else { @kind.breadth }) / 2
}

// Whether a spot is on the table, or no further than `reach` from its edge.
pub fn Table.is_near(self, spot: Spot, reach: lawn.Across) -> Bool {
  claim result == is_within(self, spot, reach)
  claim if is_under(self, spot) { result }
  claim if result {
    (spot.x - @spot.x).abs() <= @half_width() + reach
      and (spot.y - @spot.y).abs() <= @half_depth() + reach
  }

  radius = if @kind.is_round { @kind.length / 2 } else { 0 }
  across = max((spot.x - @spot.x).abs() - (@half_width() - radius), 0)
  along = max((spot.y - @spot.y).abs() - (@half_depth() - radius), 0)
  across * across + along * along <= (radius + reach) * (radius + reach)
}

// Whether some part of the table is straight below a spot. This is for claims, and is kept apart
// from the code above so that it can check it.
pub spec fn is_under(table: Table, spot: Spot) -> Bool {
  (x, y) = (2 * (spot.x - table.spot.x).abs(), 2 * (spot.y - table.spot.y).abs())
  if table.kind.is_round {
    x * x + y * y <= table.kind.length * table.kind.length
  } else if table.is_turned {
    x <= table.kind.breadth and y <= table.kind.length
  } else {
    x <= table.kind.length and y <= table.kind.breadth
  }
}

// Whether a spot is no further than `reach` from the nearest part of a table. Like `is_under`, it's
// kept apart from the code that it checks.
pub spec fn is_within(table: Table, spot: Spot, reach: Int) -> Bool {
  (x, y) = (spot.x - table.spot.x, spot.y - table.spot.y)
  (long, short) = (table.kind.length / 2, table.kind.breadth / 2)
  if table.kind.is_round { return x * x + y * y <= (long + reach) * (long + reach) }
  (along, beside) = if table.is_turned { (y, x) } else { (x, y) }
  (past_end, past_side) = (along - along.clamp(-long, long), beside - beside.clamp(-short, short))
  past_end * past_end + past_side * past_side <= reach * reach
}

test "reach is measured from a table's nearest edge or corner" {
  buffet = Table { name: "Buffet", kind: :buffet, spot: Spot { x: 500, y: 500 } }
  expect buffet.is_near(Spot { x: 680, y: 585 }, 50)
    and not buffet.is_near(Spot { x: 681, y: 585 }, 50)
  turned = Table { ..buffet, is_turned: true }
  expect turned.is_near(Spot { x: 500, y: 300 }, 50)
    and not turned.is_near(Spot { x: 596, y: 500 }, 50)
  round = Table { ..buffet, kind: :dining }
  expect round.is_near(Spot { x: 560, y: 580 }, 10)
    and not round.is_near(Spot { x: 561, y: 580 }, 10)
}
