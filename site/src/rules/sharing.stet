// Sharing a kit's poles out among the heights that need them.
import ./kit { PoleRow }

// For each height, the index of the row that its pole comes from, if it has one.
pub type Shares = List<Size?>

// Each height in turn is served if it and all those served before it can have poles at once.
pub fn share_out(heights: [Int], rows: [PoleRow]) -> Shares {
  var shares: Shares = List.filled(heights.size, none)
  for index, height in heights {
    for row, way in ways_to_spare(shares, heights, rows) {
      if way is some(rearranged) and rows[row].reaches(height) {
        shares = rearranged
        shares[index] = row
        break
      }
    }
  }

  shares
}

// For each row, a way to serve the same heights that leaves one of its poles over, if there is one.
fn ways_to_spare(shares: Shares, heights: [Int], rows: [PoleRow]) -> List<Shares?> {
  var ways: List<Shares?> = List.filled_by(rows.size, row => {
    if taken_from(row, shares) < rows[row].count { some(shares) } else { none }
  })

  // A height that moves to a pole that's left over frees the one that it had.
  while next_move(ways, shares, heights, rows) is some((index, from, to)) {
    var way = ways[to] else panic("a move is to a row that can spare a pole")
    way[index] = to
    ways[from] = way
  }

  ways
}

// A height, the row that it's in, which has no way yet, and a row with a way that it could move to.
fn next_move(
  ways: [Shares?],
  shares: Shares,
  heights: [Int],
  rows: [PoleRow],
) -> (Size, Size, Size)? {
  for index, share in shares {
    from = share else continue
    if ways[from] is not none { continue }
    for to, row in rows {
      if ways[to] is not none and row.reaches(heights[index]) { return (index, from, to) }
    }
  }

  none
}

pub fn taken_from(row: Size, shares: [Size?]) -> Size { shares.count(share => share == row) }
