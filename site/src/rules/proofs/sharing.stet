// The counting which shows that no other sharing out could serve a height that was refused.
part of sharing

// If `other` puts every height that's in a full row in a full row too, and one more besides, then
// it takes more from one of those rows than `shares` does.
proof fn full_rows_serve_no_more(index: Int, shares: [Size?], other: [Size?], ways: [Shares?]) {
  require shares.size == other.size and 0 <= index < shares.size
  require every i, share in shares {
    if is_full(share, ways) { is_full(other[i], ways) }
  }

  require is_full(other[index], ways) and not is_full(shares[index], ways)
  claim not every row, way in ways {
    if way is none { times_used(row, other) <= times_used(row, shares) }
  }

  if every row, way in ways {
    if way is none { times_used(row, other) <= times_used(row, shares) }
  } {
    no_more_in_full_rows(shares, other, ways, ways.size)
  }
}

// How many heights are in those of the first `limit` rows that are full.
spec fn in_full_rows(shares: [Size?], ways: [Shares?], limit: Int) -> Int {
  shares.count(share => is_full(share, ways) and share is some(row) and row < limit)
}

proof fn no_more_in_full_rows(shares: [Size?], other: [Size?], ways: [Shares?], limit: Int) {
  require 0 <= limit <= ways.size
  require every row, way in ways {
    if way is none { times_used(row, other) <= times_used(row, shares) }
  }

  claim in_full_rows(other, ways, limit) <= in_full_rows(shares, ways, limit)

  if limit > 0 {
    no_more_in_full_rows(shares, other, ways, limit - 1)

    // Each side grows by what it takes from the next row, if that's full.
    one_more_row(shares, ways, limit - 1)
    one_more_row(other, ways, limit - 1)
  }
}

proof fn one_more_row(shares: [Size?], ways: [Shares?], row: Int) {
  require 0 <= row < ways.size
  claim in_full_rows(shares, ways, row + 1)
    == in_full_rows(shares, ways, row) + if ways[row] is none { times_used(row, shares) } else { 0 }

  if shares.size > 0 { one_more_row(shares[..shares.size - 1], ways, row) }
}
