// Sharing a kit's poles out among the heights that need them.
import ./kit { PoleRow }

part proofs/sharing

// For each height, the index of the row that its pole comes from, if it has one.
pub type Shares = List<Size?>

// No pole is used outside its range, and no row gives more poles than it has.
pub spec fn is_sound(shares: [Size?], heights: [Int], rows: [PoleRow]) -> Bool {
  shares.size == heights.size
    and (every i, share in shares {
      if share is some(row) {
        row < rows.size and rows[row].shortest <= heights[i] <= rows[row].longest
      }
    })
    and every row in 0..rows.size { times_used(row, shares) <= rows[row].count }
}

pub spec fn times_used(row: Int, shares: [Size?]) -> Int {
  shares.count(share => share is some(used) and used == row)
}

// There's no way at all to serve this height along with those before it that `shares` serves.
pub spec fn is_out_of_reach(index: Int, shares: [Size?], heights: [Int], rows: [PoleRow]) -> Bool {
  every other: Shares {
    not (is_sound(other, heights, rows) and serves_up_to(index, other, shares))
  }
}

pub spec fn serves_up_to(index: Int, other: [Size?], shares: [Size?]) -> Bool {
  0 <= index < other.size
    and other.size == shares.size
    and other[index] is not none
    and every i in 0..index { shares[i] is none or other[i] is not none }
}

// Each height in turn is served if it and all those served before it can have poles at once.
pub fn share_out(heights: [Int], rows: [PoleRow]) -> Shares {
  claim is_sound(result, heights, rows)
  claim every i, share in result {
    share is not none or is_out_of_reach(i, result, heights, rows)
  }

  var shares: Shares = List.filled(heights.size, none)
  for index in 0..heights.size {
    invariant every i in 0..index {
      shares[i] is not none or is_out_of_reach(i, shares, heights, rows)
    }

    shares = serving(index, shares, heights, rows)
  }

  shares
}

// The same heights are served, and so is this one if it can be.
fn serving(index: Size, shares: Shares, heights: [Int], rows: [PoleRow]) -> Shares {
  proved require is_sound(shares, heights, rows) and index < shares.size
  proved require every i in index..shares.size { shares[i] is none }
  claim is_sound(result, heights, rows)
  claim every i, share in shares { i == index or (result[i] is none) == (share is none) }
  claim result[index] is not none or is_out_of_reach(index, result, heights, rows)

  ways = ways_to_spare(shares, heights, rows)
  for row, way in ways {
    if way is some(rearranged) and rows[row].reaches(heights[index]) {
      return moved(rearranged, index, row)
    }
  }

  prove every other: Shares {
    not (is_sound(other, heights, rows) and serves_up_to(index, other, shares))
  } by {
    if is_sound(other, heights, rows) and serves_up_to(index, other, shares) {
      full_rows_serve_no_more(index, shares, other, ways)
    }
  }

  shares
}

fn moved(take shares: Shares, index: Size, to: Size) -> Shares {
  proved require index < shares.size
  claim result == (old shares).with_item_at(index, some(to))
  claim every row: Int {
    times_used(row, result)
      == times_used(row, old shares)
        + Int(row == to)
        - Int((old shares)[index] is some(from) and from == row)
  }

  shares[index] = to
  shares
}

// For each row, a way to serve the same heights that leaves one of its poles over, if there is one.
fn ways_to_spare(shares: Shares, heights: [Int], rows: [PoleRow]) -> List<Shares?> {
  proved require is_sound(shares, heights, rows)
  claim are_ways(result, shares, heights, rows)
  claim is_stuck(result, shares, heights, rows)

  var ways: List<Shares?> = List.filled_by(rows.size, row => {
    if taken_from(row, shares) < rows[row].count { some(shares) } else { none }
  })

  // A height that moves to a pole that's left over frees the one that it had.
  loop {
    // Each way that's been found stays sound, since a move never disturbs a row that has none.
    invariant are_ways(ways, shares, heights, rows)

    (index, from, to) = next_move(ways, shares, heights, rows) else return ways
    way = ways[to] else panic("a move is to a row that can spare a pole")
    ways[from] = moved(way, index, to)
  }
}

// A row that has no way is full, and each way leaves that row's heights where they were.
spec fn are_ways(ways: [Shares?], shares: [Size?], heights: [Int], rows: [PoleRow]) -> Bool {
  ways.size == rows.size and every row, found in ways {
    match found {
      none => times_used(row, shares) == rows[row].count
      some(way) => is_sound(way, heights, rows)
        and times_used(row, way) < rows[row].count
        and every i, share in shares {
          (way[i] is none) == (share is none) and if is_full(share, ways) { way[i] == share }
        }
    }
  }
}

spec fn is_full(share: Size?, ways: [Shares?]) -> Bool {
  share is some(row) and row < ways.size and ways[row] is none
}

// No height can leave a row that has no way for one that has.
spec fn is_stuck(ways: [Shares?], shares: [Size?], heights: [Int], rows: [PoleRow]) -> Bool {
  every i, share in shares {
    if is_full(share, ways) {
      every to, row in rows { ways[to] is none or not row.reaches(heights[i]) }
    }
  }
}

// A height, the row that it's in, which has no way yet, and a row with a way that it could move to.
fn next_move(
  ways: [Shares?],
  shares: Shares,
  heights: [Int],
  rows: [PoleRow],
) -> (Size, Size, Size)? {
  proved require is_sound(shares, heights, rows) and ways.size == rows.size
  claim match result {
    none => is_stuck(ways, shares, heights, rows)
    some((index, from, to)) => index < shares.size
      and shares[index] == from
      and ways[from] is none
      and to < rows.size
      and ways[to] is not none
      and rows[to].reaches(heights[index])
  }

  for index, share in shares {
    from = share else continue
    if ways[from] is not none { continue }
    for to, row in rows {
      if ways[to] is not none and row.reaches(heights[index]) { return (index, from, to) }
    }
  }

  none
}

pub fn taken_from(row: Size, shares: [Size?]) -> Size {
  claim result == times_used(row, shares)

  shares.count(share => share is some(used) and used == row)
}

// Whether `now` serves the height at `index`, as well as every one that `was` serves.
pub fn serves_one_more(was: [Size?], now: [Size?], index: Size) -> Bool {
  require was.size == now.size and index < now.size
  claim result
    == (now[index] is not none and every i, share in was { share is none or now[i] is not none })

  for i, share in was {
    if share is not none and now[i] is none { return false }
  }

  now[index] is not none
}
