import ./layouts { Layout }
import ./samples {
  Stock, can_all_have_poles, peaks_rows, pole, row_of, served_slowly, square_rig, tie,
}

// The first two heights are poles', and the other four are tie-downs'.
fn plan_with(heights: [Int]) -> Plan {
  var rig = square_rig([pole(800, 700, heights[0]), pole(1200, 700, heights[1])])
  for i in 0..4 { rig.ties[i].height = heights[2 + i] }

  Plan { ..Layout.sail.plan(), rig }
}

fn refitted(heights: [Int], rows: [PoleRow]) -> List<Int> {
  heights_of(with_own_poles(plan_with(heights), rows).rig)
}

test "a tie between two heights goes to the taller, and only heights change" {
  var expected = Layout.peaks.plan()
  (expected.rig.poles[1].height, expected.rig.ties[0].height) = (500, 100)
  expect with_own_poles(Layout.peaks.plan(), peaks_rows()) == expected
}

test "no height changes by over a meter" {
  expect refitted([299, 300, 0, 0, 0, 0], [row_of(9, 400)]) == [299, 400, 0, 0, 0, 0]
  expect refitted([501, 500, 0, 0, 0, 0], [row_of(9, 400)]) == [501, 400, 0, 0, 0, 0]
}

test "a support keeps to its own limits, and a tie-down is neither staked nor lifted off its stake" {
  rows = [row_of(9, 145), row_of(9, 405)]
  expect refitted([150, 400, 400, 5, 0, 150], rows) == [150, 405, 400, 5, 0, 145]
}

test "a support doesn't take the pole of one that's served further down the list" {
  expect refitted([310, 600, 0, 0, 0, 300], [row_of(1, 300), row_of(1, 350)])
    == [350, 600, 0, 0, 0, 300]
}

test "a support can have a pole that another gives up for a spare one" {
  expect refitted([600, 600, 200, 0, 0, 320], [row_of(1, 200, 300), row_of(1, 200)])
    == [600, 600, 200, 0, 0, 300]
}

// It tries every centimeter, outward from the old height.
fn refitted_slowly(start: [Int], rows: [PoleRow]) -> List<Int> {
  var heights: List<Int> = start, served = List<Int>()
  was_served = served_slowly(start, rows)
  for i, height in start {
    if was_served[i] { served.push(height) }
  }

  for i, height in start {
    if was_served[i] or height == 0 { continue }
    (least, most) = if i < 2 { (150, 600) } else { (1, 400) }
    tries = List.filled_by(101, by => by).flat_map(by => [height + by, height - by])
    found = tries.first_where(it => least <= it <= most and can_all_have_poles([it] + served, rows))
    heights[i] = found else continue
    served.push(heights[i])
  }

  expect served_slowly(heights, rows).count(it => it) == served.size
  heights
}

type Quarter = Int where 0 <= it <= 16

test "the heights are those that a slow search finds" (quarters: [Quarter; 6], stock: [Stock; 4]) {
  heights = List.filled_by(6, i => 25 * quarters[i] + if i < 2 { 150 } else { 0 })
  rows = stock[..].map(it => it.row())
  expect refitted(heights, rows) == refitted_slowly(heights, rows)
}
