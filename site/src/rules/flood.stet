// How far each hollow fills before it overflows. This raises a tide from the rim, and always lets
// it in at the lowest place that it has reached, so it enters each hollow over that one's lip.
import ./drainage { Drainage, Micrometers, Place }

// `places` are under water when the pool is full, and `exit` is where its overflow leaves the rim.
pub data Pool { places: List<Size>, level: Micrometers, exit: Size }

// Hollows that join as they fill make one pool.
pub fn pools_of(drainage: Drainage) -> List<Pool> {
  // No place is in two pools.
  claim are_apart(result)
  claim every pool in result { is_pool_on(drainage, pool) }

  var tide = Tide(drainage.places)
  var pools = List<Pool>()
  while tide.shore.pop((a, b) => a < b) is some((level, lip)) {
    invariant is_tide_on(drainage.places, tide) and are_apart(pools)
    invariant every pool in pools { is_pool_on(drainage, pool) }
    invariant every pool in pools {
      every at in pool.places { tide.exits[at] is not none }
    }

    // Overflow takes the same way down as rain does, unless that leads back into the hollow.
    exit = tide.exits[drainage.next[lip]] else tide.exits[lip] else panic("the shore has no exit")
    tide.exits[lip] = exit
    places = tide.pour_over(drainage.places, lip, exit)

    // Level ground is covered too, but it only holds water if some stops there.
    if places.any(at => drainage.next[at] == at) { pools.push(Pool { places, level, exit }) }
  }

  pools
}

spec fn are_apart(pools: [Pool]) -> Bool {
  every later, pool in pools {
    every earlier in 0..later {
      every at in pool.places { not pools[earlier].places.has(at) }
    }
  }
}

// Water stops somewhere in the pool, which covers only what's inside the rim and no higher than
// its level. Its overflow leaves at the rim.
pub spec fn is_pool_on(drainage: Drainage, pool: Pool) -> Bool {
  places = drainage.places
  (every at in pool.places {
    at < places.size and not is_on_rim(places, at) and places[at].height <= pool.level
  })
    and (any at in pool.places { drainage.next[at] == at })
    and is_on_rim(places, pool.exit)
}

// A place has an exit once the tide has reached it. `shore` has those that it has yet to rise over.
type Tide { neighbors: List<List<Size>>, exits: List<Size?>, shore: Heap<(Micrometers, Size)> }

fn Tide.new(places: [Place]) -> Tide {
  claim is_tide_on(places, result)

  var neighbors = places.map(place => place.ways.map(way => way.to))
  var exits: List<Size?> = List.filled(places.size, none)
  var rim = List<(Micrometers, Size)>()
  for at, place in places {
    invariant every (level, other) in rim { other < places.size and places[other].height == level }

    for way in place.ways {
      if places[way.to].ways.is_empty() { neighbors[way.to].push(at) }
    }

    if place.ways.is_empty() {
      exits[at] = at
      rim.push((place.height, at))
    }
  }

  Tide { neighbors, exits, shore: Heap.of(rim, (a, b) => a < b) }
}

// Returns the places that the tide covers as it rises over this one.
fn Tide.pour_over(edit self, places: [Place], lip: Size, exit: Size) -> List<Size> {
  proved require is_tide_on(places, self) and is_on_rim(places, exit) and lip < places.size
  claim is_tide_on(places, self) and has_covered(old @exits, @exits, result)
  claim every at in result { places[at].height <= places[lip].height }

  var covered = List<Size>()
  var spreading: List<Size> = [lip]
  while spreading.pop() is some(from) {
    invariant is_tide_on(places, self) and has_covered(old @exits, @exits, covered)
    invariant every at in covered { places[at].height <= places[lip].height }

    for to in @neighbors[from] {
      if @exits[to] is not none { continue }
      @exits[to] = exit
      if places[to].height > places[lip].height {
        @shore.push((places[to].height, to), (a, b) => a < b)
      } else {
        covered.push(to)
        spreading.push(to)
      }
    }
  }

  covered
}

// The tide reached each of these places for the first time, and hasn't drawn back from any other.
spec fn has_covered(before: [Size?], after: [Size?], covered: [Size]) -> Bool {
  before.size == after.size
    and (every at in covered {
      at < before.size and before[at] is none and after[at] is not none
    })
    and every at, exit in before { exit is none or after[at] is not none }
}

spec fn is_on_rim(places: [Place], at: Int) -> Bool {
  0 <= at < places.size and places[at].ways.is_empty()
}

// The tide has reached all of the rim, every exit is on the rim, and each place on the shore has
// its own height.
spec fn is_tide_on(places: [Place], tide: Tide) -> Bool {
  tide.exits.size == places.size
    and (every at, exit in tide.exits {
      if exit is some(to) { is_on_rim(places, to) } else { not is_on_rim(places, at) }
    })
    and every (level, at) in tide.shore.items() { at < places.size and places[at].height == level }
}
