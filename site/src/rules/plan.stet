// Everything that a person decides about one pitch. This is what's saved.
import json { Json }
import ./furniture { Table }
import ./lawn { Slope }
import ./rig { Rig }
import ./walls

pub const most_tables = 40

pub table Rain | label: Str | mm_per_hour: Int {
  drizzle      | "Drizzle"  | 1
  steady       | "Steady"   | 8
  downpour     | "Downpour" | 32
}

// `reach` is how far water splashes or blows from where it would have fallen.
pub table Wind | label: Str | reach: lawn.Across {
  still        | "Still"    | 30
  breezy       | "Breezy"   | 75
  gusty        | "Gusty"    | 150
}

pub const lowest_standing = 150
pub const highest_standing = 250

pub type StandingHeight = Int where lowest_standing <= it <= highest_standing

// `walls` has each edge with a side wall, as the index of the tie-down that starts it. They're no
// part of the rigging, so the code that shapes the fabric and traces the rain never sees them.
pub data Plan {
  title: Text = "",
  rig: Rig,
  walls: List<Size> = [],
  tables: List<Table> = [],
  slope: Slope = Slope {},
  rain: Rain = :steady,
  wind: Wind = :breezy,
  standing_height: StandingHeight = 200,
} where tables.size <= most_tables and walls.all(edge => edge < rig.ties.size)

pub Rain is Json
pub Wind is Json
pub Plan is Json

// Reads a file, or the plan that's kept in the browser. Either may have been edited by hand.
pub fn Plan.from_json(text: Str) -> Plan? { walls.tidied(try json.try_decode<Plan>(text)) }

// A millimeter of rain on a square meter is a liter.
pub fn Rain.liters_per_hour(self, cells: Int) -> F64 {
  lawn.square_meters(cells) * F64(@mm_per_hour)
}

expect Rain.all.map(rain => rain.liters_per_hour(48)) == [3.0, 24.0, 96.0]
