// Where water runs to, on any ground that's made of places and the ways between them.

// Water can go from a place along any of its ways, and a way's `aim` is how well it lines up with
// the fall of the ground. A place with no ways is on the rim.
pub data Way { to: Size, aim: F64 }
pub data Place { height: Micrometers, ways: List<Way> }

pub type Micrometers = Int where -100_000_000 <= it <= 100_000_000

// Of two places at the same height, the earlier one counts as lower. So water can't go round in a
// circle on level ground.
pub fn is_lower(places: [Place], a: Size, b: Size) -> Bool {
  places[a].height < places[b].height or (places[a].height == places[b].height and a < b)
}

// Water goes from each place to its `next`, and stops at one that's its own next. `ends` has where
// each place's water stops.
pub type Drainage {
  pub readonly places: List<Place>,
  pub readonly next: List<Size>,
  pub readonly ends: List<Size>,
}
  claim @next.size == @places.size and @ends.size == @places.size
  claim every at in 0..@places.size { @next[at] < @places.size and @ends[at] < @places.size }
  // Water only moves downhill, and only along a way.
  claim every at, to in @next {
    to == at or (is_lower(@places, to, at) and @places[at].ways.any(way => way.to == to))
  }
  // It only stops where no way leads down.
  claim every at, to in @next {
    if to == at {
      every way in @places[at].ways {
        way.to < @places.size and @places[way.to].height >= @places[at].height
      }
    }
  }
  // Each place's end is where water from there stops.
  claim every at, to in @next {
    @ends[at] == if to == at { at } else { @ends[to] }
  }
  claim every end in @ends { @next[end] == end }

pub fn Drainage.new(take places: List<Place>) -> Drainage {
  claim identical(result.places, old places)

  next = List.filled_by(places.size, at => step_from(places, at))
  ends = List.filled_by(places.size, at => end_of(places, next, at))
  Drainage { places, next, ends }
}

// The best aimed way that leads down, or the place itself if none does.
fn step_from(places: [Place], from: Size) -> Size {
  var best = from, best_aim = 0.0
  for way in places[from].ways {
    if not is_lower(places, way.to, from) { continue }
    if best == from or way.aim > best_aim { (best, best_aim) = (way.to, way.aim) }
  }

  best
}

fn end_of(places: [Place], next: [Size], from: Size) -> Size {
  proved require from < places.size and next.size == places.size
  proved require every at, to in next {
    to < places.size and (to == at or is_lower(places, to, at))
  }

  claim result < places.size and next[result] == result
  claim terminates
  decreases (places[from].height + 100_000_000, from)

  if next[from] == from { from } else { end_of(places, next, next[from]) }
}

// Each place that water passes through, from this one to its end.
pub fn Drainage.course_from(self, start: Size) -> List<Size> {
  var course: List<Size> = [start], at = start
  while @next[at] != at {
    at = @next[at]
    course.push(at)
  }

  course
}
