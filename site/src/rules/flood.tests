import ./samples { gutter }

fn pools_in(heights: [Int]) -> List<Pool> {
  pools_of(Drainage(gutter(heights))).map(pool => Pool { ..pool, places: pool.places.sorted() })
}

test "a ridge has no pools" { expect pools_in([0, 3, 7, 4, 1]).is_empty() }

test "a hollow fills to its lower lip, and overflows on that side" {
  expect pools_in([0, 4, 9, 5, 2, 3, 8, 7]) == [Pool { places: [3, 4, 5], level: 8, exit: 7 }]
}

test "two hollows that join under water are one pool" {
  expect pools_in([8, 1, 4, 2, 9]) == [Pool { places: [1, 2, 3], level: 8, exit: 0 }]
}

test "a pool that overflows into another leaves where that one does" {
  expect pools_in([9, 5, 7, 1, 3, 0])
    == [Pool { places: [3], level: 3, exit: 5 }, Pool { places: [1], level: 7, exit: 5 }]
}

type Small = Int where 0 <= it <= 9

test "water stands as high as the lower of the highest points on each side" (
  first: Small,
  middle: List<Small>,
  last: Small,
) {
  heights: List<Int> = [Int(first)] + middle.map(height => Int(height)) + [Int(last)]
  pools = pools_in(heights)
  drainage = Drainage(gutter(heights))
  for at in 1..heights.size - 1 {
    holding = pools.filter(pool => pool.places.has(at))
    level = min(heights[..=at].max() else 0, heights[at..].max() else 0)
    expect holding.size <= 1 and (holding.first()?.level else heights[at]) == level
    expect drainage.next[at] != at or holding.size == 1
  }
}
