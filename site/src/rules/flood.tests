import random
import ./drainage { Way }
import ./samples { gutter }

fn pools_in(heights: [Int]) -> List<Pool> {
  pools_of(Drainage(gutter(heights))).map(pool => Pool { ..pool, places: pool.places.sorted() })
}

test "a ridge has no pools" { expect pools_in([0, 3, 7, 4, 1]).is_empty() }

test "a hollow fills to its lower lip, and overflows on that side" {
  expect pools_in([0, 4, 9, 5, 2, 3, 8, 7]) == [Pool { places: [3, 4, 5], level: 8, exit: 7 }]
}

test "two hollows that join under water are one pool" {
  expect pools_in([8, 1, 4, 2, 9]) == [Pool { places: [1, 2, 3], level: 8, exit: 0 }]
}

test "a pool that overflows into another leaves where that one does" {
  expect pools_in([9, 5, 7, 1, 3, 0])
    == [Pool { places: [3], level: 3, exit: 5 }, Pool { places: [1], level: 7, exit: 5 }]
}

type Small = Int where 0 <= it <= 9

test "water stands as high as the lower of the highest points on each side" (
  first: Small,
  middle: List<Small>,
  last: Small,
) {
  heights: List<Int> = [Int(first)] + middle.map(height => Int(height)) + [Int(last)]
  pools = pools_in(heights)
  drainage = Drainage(gutter(heights))
  for at in 1..heights.size - 1 {
    holding = pools.filter(pool => pool.places.has(at))
    level = min(heights[..=at].max() else 0, heights[at..].max() else 0)
    expect holding.size <= 1 and (holding.first()?.level else heights[at]) == level
    expect drainage.next[at] != at or holding.size == 1
  }
}

test "an overflow takes the same way down as rain, and not the way that the tide came up" {
  // The hollow is place 3 and its lip is place 2. The tide gets there from place 0, which is the
  // lowest, but the ground at the lip falls toward place 1.
  lip = Place {
    height: 8,
    ways: [Way { to: 0, aim: 0.1 }, Way { to: 1, aim: 0.9 }, Way { to: 3, aim: 0.5 }],
  }

  hollow = Place { height: 2, ways: [Way { to: 2, aim: 1.0 }] }
  places = [Place { height: 0, ways: [] }, Place { height: 5, ways: [] }, lip, hollow]
  expect pools_of(Drainage(places[..])) == [Pool { places: [3], level: 8, exit: 1 }]
}

const side = 7

// A square of places with a rim all round it, and with its heights and aims drawn at random.
fn rough_ground(heights: [Int], edit dice: random.Rng) -> List<Place> {
  List.filled_by(side * side, at => {
    is_inside = 0 < at / side < side - 1 and 0 < at % side < side - 1
    steps: List<Int> = if is_inside { [-1, 1, -side, side] } else { [] }
    Place { height: heights[at], ways: steps.map(step => Way { to: at + step, aim: dice.float() }) }
  })
}

// How high water can stand at each place. It starts above everything, and is let down again and
// again to the lowest neighbor's level.
fn water_levels(places: [Place]) -> List<Int> {
  var levels: List<Int> =
    places.map(place => if place.ways.is_empty() { Int(place.height) } else { 1000 })
  for _ in places {
    for at, place in places {
      for way in place.ways {
        levels[at] = max(Int(place.height), min(levels[at], levels[way.to]))
      }
    }
  }

  levels
}

// Follows water to the rim once every hollow is full. No two places may have the same height.
fn way_out(drainage: Drainage, levels: [Int], at: Size) -> Size {
  place = drainage.places[at]
  if place.ways.is_empty() { return at }
  onward = if levels[at] > place.height {
    drainage.places.find_where(lip => lip.height == levels[at])
  } else if levels[drainage.next[at]] < levels[at] {
    drainage.next[at]
  } else {
    place.ways.min_by(way => levels[way.to])?.to
  }

  way_out(drainage, levels, onward else panic("the water is trapped"))
}

test "on rough ground, each pool has the level and the exit that a slow model gives" (seed: u64) {
  var dice = random.new(seed), heights = List.filled_by(side * side, at => at)
  dice.shuffle(edit heights)
  drainage = Drainage(rough_ground(heights, edit dice))
  (pools, levels) = (pools_of(drainage), water_levels(drainage.places))
  for at, height in heights {
    expected: List<(Int, Int)> = if levels[at] > height {
      [(levels[at], way_out(drainage, levels, at))]
    } else {
      []
    }

    expect pools.filter(pool => pool.places.has(at)).map(pool => (Int(pool.level), Int(pool.exit)))
      == expected
  }
}

test "on ground with many level places, each hollow still has one pool of the right level" (
  seed: u64,
) {
  var dice = random.new(seed)
  heights = List.filled_by(side * side, _ => dice.below(4))
  drainage = Drainage(rough_ground(heights, edit dice))
  (pools, levels) = (pools_of(drainage), water_levels(drainage.places))
  for at, place in drainage.places {
    holding = pools.filter(pool => pool.places.has(at))
    expect (holding.first()?.level else heights[at]) == levels[at]
    expect holding.size == 1 or drainage.next[at] != at or place.ways.is_empty()
    expect holding.all(pool => pool.places.count(other => other == at) == 1)
  }
}
