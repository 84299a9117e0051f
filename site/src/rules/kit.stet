// The sheet and the poles that a caterer owns. This is saved apart from any plan.
import json { Json }

pub const most_rows = 10

pub type Side = Int where 300 <= it <= 3000 and it % 50 == 0
pub type Height = Int where 5 <= it <= 600 and it % 5 == 0
pub type Count = Int where 1 <= it <= 30

pub data Sheet { longer: Side, shorter: Side } where shorter <= longer

// Poles that are all alike. A fixed pole's two heights are equal.
pub data PoleRow { shortest: Height, longest: Height, count: Count } where shortest <= longest

pub data Kit { sheet: Sheet? = none, rows: List<PoleRow> = [] } where rows.size <= most_rows

pub Sheet is Json
pub PoleRow is Json
pub Kit is Json

pub fn PoleRow.reaches(self, height: Int) -> Bool { @shortest <= height <= @longest }

pub fn PoleRow.nearest_to(self, height: Int) -> Int { height.clamp(@shortest, @longest) }

// Why an entry wasn't taken.
pub table Refusal   | reason: Str {
  bad_side          | "Each side must be from 3 to 30 m, in steps of 0.5 m."
  bad_height        | "Each height must be from 0.05 to 6.00 m, in steps of 0.05 m."
  heights_backwards | "The shortest height can't be more than the longest."
  bad_count         | "The count must be a whole number from 1 to 30."
  too_many_rows     | "A kit can have up to 10 rows of poles."
}

// The sides are in meters, in either order. Fails with a Refusal.
pub fn read_sheet(one_side: Str, other_side: Str) -> Sheet {
  (one, other) = (read_side(one_side), read_side(other_side))
  Sheet { longer: max(one, other), shorter: min(one, other) }
}

// The heights are in meters. Fails with a Refusal.
pub fn read_row(shortest: Str, longest: Str, count: Str) -> PoleRow {
  (low, high) = (read_height(shortest), read_height(longest))
  if low > high { fail Refusal.heights_backwards }
  number = count.trim().to_int() else fail Refusal.bad_count
  PoleRow { shortest: low, longest: high, count: Count.of(number) else fail Refusal.bad_count }
}

fn read_side(typed: Str) -> Side {
  cm = centimeters(typed) else fail Refusal.bad_side
  Side.of(cm) else fail Refusal.bad_side
}

fn read_height(typed: Str) -> Height {
  cm = centimeters(typed) else fail Refusal.bad_height
  Height.of(cm) else fail Refusal.bad_height
}

type Meters = Decimal(2)

// In some countries, a phone's keypad for numbers has a comma and no point.
fn centimeters(meters: Str) -> Int? { Meters.read(meters.trim().replace(",", "."))?.units }

// Fails with a Refusal if the kit is full.
pub fn Kit.add_row(edit self, row: PoleRow) {
  claim fails == (old @rows.size == most_rows)
  claim self == if fails { old self } else { Kit { ..old self, rows: @rows } }
  claim if succeeds { @rows == old @rows + [row] }

  if @rows.size == most_rows { fail Refusal.too_many_rows }
  @rows.push(row)
}

// These two are given the row that was chosen as well as its place, since another tab may have
// moved it. If so, they change nothing.
pub fn Kit.replace_row(edit self, index: Size, chosen: PoleRow, row: PoleRow) {
  spec was = old @rows
  claim @sheet == old @sheet
  claim @rows
    == if was.get(index) == chosen { was[..index] + [row] + was[index + 1..] } else { was }

  if @rows.get(index) == chosen { @rows[index] = row }
}

pub fn Kit.remove_row(edit self, index: Size, chosen: PoleRow) {
  spec was = old @rows
  claim @sheet == old @sheet
  claim @rows == if was.get(index) == chosen { was[..index] + was[index + 1..] } else { was }

  if @rows.get(index) == chosen { _ = @rows.remove(index) }
}
