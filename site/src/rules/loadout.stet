// What a rig takes from a kit.
import ./footprint
import ./kit { Kit, PoleRow }
import ./pieces { Piece }
import ./rig { Rig }
import ./sharing { Shares }

// A stake needs no pole, and with no rows in the kit, nothing does.
pub type Supply = from_row(Size) | no_pole | not_needed

// The list of supports has the poles, and then the tie-downs.
pub fn support_at(rig: Rig, index: Size) -> Piece {
  if index < rig.poles.size { :pole(index) } else { :tie(index - rig.poles.size) }
}

pub fn heights_of(rig: Rig) -> List<Int> {
  var heights = List<Int>()
  for pole in rig.poles { heights.push(pole.height) }
  for tie in rig.ties { heights.push(tie.height) }

  heights
}

pub fn shares_of(rig: Rig, rows: [PoleRow]) -> Shares { sharing.share_out(heights_of(rig), rows) }

// It has an entry for each support, in the list's order.
pub fn supplies(rig: Rig, rows: [PoleRow]) -> List<Supply> {
  (heights, shares) = (heights_of(rig), shares_of(rig, rows))
  List.filled_by(heights.size, i => match shares[i] {
    some(row) => :from_row(row)
    none if heights[i] == 0 or rows.is_empty() => :not_needed
    none => :no_pole
  })
}

pub fn without_poles(rig: Rig, rows: [PoleRow]) -> List<Piece> {
  var found = List<Piece>()
  for i, supply in supplies(rig, rows) {
    if supply == :no_pole { found.push(support_at(rig, i)) }
  }

  found
}

// How many of each row to bring.
pub fn loading(rig: Rig, rows: [PoleRow]) -> List<Size> {
  shares = shares_of(rig, rows)
  List.filled_by(rows.size, row => sharing.taken_from(row, shares))
}

pub fn are_all_poles_in_use(rig: Rig, rows: [PoleRow]) -> Bool {
  not rows.is_empty() and loading(rig, rows) == rows.map(row => row.count)
}

// Whether the last numbered pole of `after`, which `before` lacks, is served, as is every support
// that was.
pub fn can_spare(before: Rig, after: Rig, rows: [PoleRow]) -> Bool {
  (shares, added) = (shares_of(after, rows), before.poles.size)
  for index, share in shares_of(before, rows) {
    now = if index < added { index } else { index + 1 }
    if share is not none and shares[now] is none { return false }
  }

  shares[added] is not none
}

// The banner is only green if this is true.
pub fn can_make(rig: Rig, kit: Kit) -> Bool {
  if supplies(rig, kit.rows).has(:no_pole) { return false }
  sheet = kit.sheet else return true
  footprint.measure(rig.ties).fits(sheet)
}
