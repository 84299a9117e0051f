// The tables that have to stay dry.
import json { Json }
import ./lawn { Spot }

// A round table's length and breadth are both its diameter.
pub table Kind | label: Str | length: Int | breadth: Int | is_round: Bool {
  buffet       | "Buffet"   | 300         | 90           | false
  bar          | "Bar"      | 200         | 80           | false
  dining       | "Table"    | 180         | 180          | true
  cake         | "Cake"     | 110         | 110          | true
}

pub const longest_name = 24

pub type Name = Text
  where not it.is_blank() and it.char_count() <= longest_name, "Give the table a short name."

// A table's length runs across the plan, unless it's turned.
pub data Table { name: Name, kind: Kind, spot: Spot, is_turned: Bool = false }

pub Kind is Json
pub Table is Json

pub fn Table.half_width(self) -> Int {
  (if @is_turned { @kind.breadth } else { @kind.length }) / 2
}

pub fn Table.half_depth(self) -> Int {
  (if @is_turned { @kind.length } else { @kind.breadth }) / 2
}

// Whether a spot is on the table, or no further than `reach` from its edge.
pub fn Table.is_near(self, spot: Spot, reach: lawn.Across) -> Bool {
  claim if is_under(self, spot) { result }

  radius = if @kind.is_round { @kind.length / 2 } else { 0 }
  across = max((spot.x - @spot.x).abs() - (@half_width() - radius), 0)
  along = max((spot.y - @spot.y).abs() - (@half_depth() - radius), 0)
  across * across + along * along <= (radius + reach) * (radius + reach)
}

// Whether some part of the table is straight below a spot. This is for claims, and is kept apart
// from the code above so that it can check it.
pub spec fn is_under(table: Table, spot: Spot) -> Bool {
  (x, y) = (2 * (spot.x - table.spot.x).abs(), 2 * (spot.y - table.spot.y).abs())
  if table.kind.is_round {
    x * x + y * y <= table.kind.length * table.kind.length
  } else if table.is_turned {
    x <= table.kind.breadth and y <= table.kind.length
  } else {
    x <= table.kind.length and y <= table.kind.breadth
  }
}

test "reach is measured from a table's nearest edge or corner" {
  buffet = Table { name: "Buffet", kind: :buffet, spot: Spot { x: 500, y: 500 } }
  expect buffet.is_near(Spot { x: 680, y: 585 }, 50)
    and not buffet.is_near(Spot { x: 681, y: 585 }, 50)
  turned = Table { ..buffet, is_turned: true }
  expect turned.is_near(Spot { x: 500, y: 300 }, 50)
    and not turned.is_near(Spot { x: 596, y: 500 }, 50)
  round = Table { ..buffet, kind: :dining }
  expect round.is_near(Spot { x: 560, y: 580 }, 10)
    and not round.is_near(Spot { x: 561, y: 580 }, 10)
}
