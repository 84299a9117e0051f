// How far each hollow fills before it overflows. This raises a tide from the edge, and always lets
// it in at the lowest place that it has reached, so it enters each hollow over that one's lip.
import ./drainage { Drainage, Micrometers, Place }

// `places` are under water when the pool is full, and `exit` is where its overflow leaves the edge.
pub data Pool { places: List<Size>, level: Micrometers, exit: Size }

// Hollows that join as they fill make one pool.
pub fn pools_of(drainage: Drainage) -> List<Pool> {
  var tide = Tide(drainage.places)
  var pools = List<Pool>()
  while tide.shore.pop((a, b) => a < b) is some((level, lip)) {
    // Overflow takes the same way down as rain does, unless that leads back into the hollow.
    exit = tide.exits[drainage.next[lip]] else tide.exits[lip] else panic("the shore has no exit")
    tide.exits[lip] = exit
    places = tide.pour_over(drainage.places, lip, exit)

    // Level ground is covered too, but it only holds water if some stops there.
    if places.any(at => drainage.next[at] == at) { pools.push(Pool { places, level, exit }) }
  }

  pools
}

// A place has an exit once the tide has reached it. `shore` has those that it has yet to rise over.
type Tide { neighbors: List<List<Size>>, exits: List<Size?>, shore: Heap<(Micrometers, Size)> }

fn Tide.new(places: [Place]) -> Tide {
  var neighbors = places.map(place => place.ways.map(way => way.to))
  var exits: List<Size?> = List.filled(places.size, none)
  var edge = List<(Micrometers, Size)>()
  for at, place in places {
    for way in place.ways {
      if places[way.to].ways.is_empty() { neighbors[way.to].push(at) }
    }

    if place.ways.is_empty() {
      exits[at] = at
      edge.push((place.height, at))
    }
  }

  Tide { neighbors, exits, shore: Heap.of(edge, (a, b) => a < b) }
}

// Returns the places that the tide covers as it rises over this one.
fn Tide.pour_over(edit self, places: [Place], lip: Size, exit: Size) -> List<Size> {
  var covered = List<Size>()
  var spreading: List<Size> = [lip]
  while spreading.pop() is some(from) {
    for to in @neighbors[from] {
      if @exits[to] is not none { continue }
      @exits[to] = exit
      if places[to].height > places[lip].height {
        @shore.push((places[to].height, to), (a, b) => a < b)
      } else {
        covered.push(to)
        spreading.push(to)
      }
    }
  }

  covered
}
