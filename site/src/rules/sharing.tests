import ./samples { Stock, row_of, served_slowly }

fn are_served(heights: [Int], rows: [PoleRow]) -> List<Bool> {
  share_out(heights, rows).map(share => share is not none)
}

test "a height gives up an adjustable pole for a fixed one, so that a later height is served" {
  heights = [400, 120, 400, 120]
  expect share_out(heights, [row_of(2, 100, 400), row_of(2, 400)]) == [1, 0, 1, 0]
  expect are_served(heights, [row_of(2, 100, 400), row_of(1, 400)]) == [true, true, true, false]
}

test "one height can move every other one along a chain of ten rows" {
  rows = List.filled_by(10, i => row_of(1, 50 + 50 * i, 100 + 50 * i))
  heights = List.filled_by(9, i => 100 + 50 * i) + [50, 550]
  expect share_out(heights, rows) == [1, 2, 3, 4, 5, 6, 7, 8, 9, 0, none]
}

test "a row's range includes its ends and nothing past them" {
  expect are_served([199, 200, 300, 301, 0], [row_of(30, 200, 300)])
    == [false, true, true, false, false]
}

test "with no rows nothing is served, and no heights need nothing" {
  expect share_out([200], []) == [none] and share_out([], [row_of(1, 200)]) == []
}

type Step = Int where 0 <= it <= 6

test "the same heights are served as by trying every sharing out, and no pole is misused" (
  steps: [Step; 7],
  stock: [Stock; 4],
) {
  (heights, rows) = (steps[..].map(step => 50 + 50 * step), stock[..].map(it => it.row()))
  expect are_served(heights, rows) == served_slowly(heights, rows)

  shares = share_out(heights, rows)
  for i, row in rows { expect shares.count(share => share == i) <= row.count }

  for i, share in shares {
    if share is some(row) { expect rows[row].shortest <= heights[i] <= rows[row].longest }
  }
}
