// What a rig takes from a kit. A kit with no rows allows any poles, and only this module says so.
import ./footprint
import ./kit { Kit, PoleRow }
import ./pieces { Piece }
import ./rig { Pole, PoleHeight, Rig, most_poles }
import ./sharing { Shares, is_out_of_reach, is_sound }

// A stake needs no pole, and with no rows in the kit, nothing does.
pub type Supply = from_row(Size) | no_pole | not_needed

// The list of supports has the poles, and then the tie-downs.
pub fn support_at(rig: Rig, index: Size) -> Piece {
  if index < rig.poles.size { :pole(index) } else { :tie(index - rig.poles.size) }
}

pub fn heights_of(rig: Rig) -> List<Int> {
  claim result.size == rig.poles.size + rig.ties.size
  claim every i, pole in rig.poles { result[i] == pole.height }
  claim every i, tie in rig.ties { result[rig.poles.size + i] == tie.height }

  var heights = List<Int>()
  for pole in rig.poles { heights.push(pole.height) }
  for tie in rig.ties { heights.push(tie.height) }

  heights
}

pub fn shares_of(rig: Rig, rows: [PoleRow]) -> Shares { sharing.share_out(heights_of(rig), rows) }

// Some sharing out gives a pole to every support that needs one.
spec fn are_enough(rows: [PoleRow], heights: [Int]) -> Bool {
  rows.is_empty() or any shares: Shares { serves_all(shares, heights, rows) }
}

spec fn serves_all(shares: [Size?], heights: [Int], rows: [PoleRow]) -> Bool {
  is_sound(shares, heights, rows)
    and every i, height in heights { height == 0 or shares[i] is not none }
}

// It has an entry for each support, in the list's order.
pub fn supplies(rig: Rig, rows: [PoleRow]) -> List<Supply> {
  // It's a sound sharing out, and a support only has no pole if no other one could serve it.
  claim is_sound(shares_of(rig, rows), heights_of(rig), rows)
  claim result.size == heights_of(rig).size
  claim every i, supply in result {
    (height, share) = (heights_of(rig)[i], shares_of(rig, rows)[i])
    match supply {
      :from_row(row) => share == row
      :not_needed => share is none and (height == 0 or rows.is_empty())
      :no_pole => share is none
        and height > 0
        and not rows.is_empty()
        and is_out_of_reach(i, shares_of(rig, rows), heights_of(rig), rows)
    }
  }

  // She's never told that she's short of poles when some sharing out would do.
  claim result.has(:no_pole) == not are_enough(rows, heights_of(rig))

  (heights, shares) = (heights_of(rig), shares_of(rig, rows))
  List.filled_by(heights.size, i => match shares[i] {
    some(row) => :from_row(row)
    none if heights[i] == 0 or rows.is_empty() => :not_needed
    none => :no_pole
  })
}

pub fn without_poles(rig: Rig, rows: [PoleRow]) -> List<Piece> {
  claim result.is_empty() == are_enough(rows, heights_of(rig))
  claim every i, supply in supplies(rig, rows) {
    result.has(support_at(rig, i)) == (supply == :no_pole)
  }

  var found = List<Piece>()
  all = supplies(rig, rows)
  for i, supply in all {
    invariant every j in 0..all.size {
      found.has(support_at(rig, j)) == (j < i and all[j] == :no_pole)
    }

    if supply == :no_pole { found.push(support_at(rig, i)) }
  }

  found
}

// How many of each row to bring.
pub fn loading(rig: Rig, rows: [PoleRow]) -> List<Size> {
  claim result.size == rows.size
  claim every row, count in result {
    count == sharing.times_used(row, shares_of(rig, rows)) and count <= rows[row].count
  }

  shares = shares_of(rig, rows)
  List.filled_by(rows.size, row => sharing.taken_from(row, shares))
}

pub fn are_all_poles_in_use(rig: Rig, rows: [PoleRow]) -> Bool {
  not rows.is_empty() and loading(rig, rows) == rows.map(row => row.count)
}

// The poles that can be added to a rig, in place of those that are wanted.
pub fn spare_poles(rig: Rig, wanted: [Pole], rows: [PoleRow]) -> List<Pole> {
  require rig.poles.size < most_poles
  claim every pole in result { kit_allows(rig, rig.with_added(pole), rows) }

  if rows.is_empty() { return wanted }
  nearest_in_kit(wanted, rows).filter(pole => can_spare(rig, rig.with_added(pole), rows))
}

// The nearest that each row comes to each of the poles that are wanted, with the shortest first.
fn nearest_in_kit(wanted: [Pole], rows: [PoleRow]) -> List<Pole> {
  var poles = List<Pole>()
  for pole in wanted {
    for row in rows {
      height = PoleHeight.of(row.nearest_to(pole.height)) else continue
      if not poles.has(Pole { ..pole, height }) { poles.push(Pole { ..pole, height }) }
    }
  }

  poles.sorted_by(pole => pole.height)
}

fn can_spare(before: Rig, after: Rig, rows: [PoleRow]) -> Bool {
  require after.poles.size == before.poles.size + 1 and after.ties.size == before.ties.size
  claim result == is_spared(before, after, rows)

  // The new pole comes before the tie-downs in the list, so they each move down one.
  var was = shares_of(before, rows)
  was.insert(before.poles.size, none)
  sharing.serves_one_more(was, shares_of(after, rows), before.poles.size)
}

pub spec fn kit_allows(before: Rig, after: Rig, rows: [PoleRow]) -> Bool {
  rows.is_empty() or is_spared(before, after, rows)
}

// `after` has one more numbered pole, which is its last. That's served, as is every support that
// was.
spec fn is_spared(before: Rig, after: Rig, rows: [PoleRow]) -> Bool {
  (was, now, poles) = (shares_of(before, rows), shares_of(after, rows), before.poles.size)
  now.size == was.size + 1
    and poles < now.size
    and now[poles] is not none
    and every i, share in was {
      share is none or now[if i < poles { i } else { i + 1 }] is not none
    }
}

// The banner is only green if this is true.
pub fn can_make(rig: Rig, kit: Kit) -> Bool {
  claim result
    == (are_enough(kit.rows, heights_of(rig))
      and if kit.sheet is some(sheet) { footprint.measure(rig.ties).fits(sheet) })

  if supplies(rig, kit.rows).has(:no_pole) { return false }
  sheet = kit.sheet else return true
  footprint.measure(rig.ties).fits(sheet)
}
