// The hem runs all the way round the fabric. An edge is the hem from one tie-down to the next, and
// has the index of the first. Seen from above, each edge curves inward.
import ./lawn { Point, Spot }
import ./rig { Rig }

// At its middle, an edge curves in by this part of its length.
const scallop = 0.06

pub const shortest_edge = 100.0

// Why no fabric could be stretched between the tie-downs.
pub type Tangle = ties_too_close(first: Size, second: Size) | hem_crosses_itself | no_room_inside

// The hem is a loop of knots, about a square apart. `along` goes from 0 at the start of a knot's
// edge toward 1 at its end. `radius` is that of the edge's curve, and `spacing` is how far apart
// its knots are.
pub data Knot { spot: Spot, edge: Size, along: F64, radius: F64, spacing: F64 }

pub fn Knot.is_tied(self) -> Bool { @along == 0.0 }

// The part of the hem that a knot is on, which decides whether a wall shelters it. That's the very
// point at a tie-down, or else the edge that one starts.
pub type Part = at_tie(Size) | on_edge(Size)

pub fn Knot.part(self) -> Part {
  if @is_tied() { :at_tie(@edge) } else { :on_edge(@edge) }
}

// Each tie-down has a knot tied to it, and a knot is only tied where its tie-down stands.
pub spec fn is_tied_to(rig: Rig, knots: [Knot]) -> Bool {
  (every knot in knots { is_on(rig, knot) }) and every edge in 0..rig.ties.size {
    any knot in knots { knot.edge == edge and knot.is_tied() }
  }
}

spec fn is_on(rig: Rig, knot: Knot) -> Bool {
  knot.edge < rig.ties.size and if knot.is_tied() { knot.spot == rig.ties[knot.edge].spot }
}

// Fails with a Tangle unless the knots make a simple loop.
pub fn knots_of(rig: Rig) -> List<Knot> {
  claim if succeeds {
    is_tied_to(rig, result) and is_simple(result.map(knot => knot.spot))
  }

  for first, tie in rig.ties {
    second = rig.tie_after(first)
    if (rig.ties[second].spot.point() - tie.spot.point()).length() < shortest_edge {
      fail Tangle.ties_too_close(first, second)
    }
  }

  knots = outline(rig)
  spots = knots.map(knot => knot.spot)
  is_inside_out = (twice_area(spots) > 0) != is_clockwise(rig)
  if is_inside_out or crosses_itself(spots) { fail Tangle.hem_crosses_itself }
  knots
}

// The knots, even if they're tangled.
pub fn outline(rig: Rig) -> List<Knot> {
  claim is_tied_to(rig, result)

  var knots = List<Knot>()
  for edge in 0..rig.ties.size { knots.extend(edge_knots(rig, edge)) }

  knots
}

// The index of each knot from one tie-down to the next, with both of theirs.
pub fn along_edge(knots: [Knot], edge: Size) -> List<Size> {
  first = knots.find_where(knot => knot.edge == edge) else panic("every edge has a knot")
  List.filled_by(knots.count(knot => knot.edge == edge) + 1, step => (first + step) % knots.size)
}

fn edge_knots(rig: Rig, edge: Size) -> List<Knot> {
  claim result.size > 0 and result[0].is_tied()
  claim every knot in result { knot.edge == edge and is_on(rig, knot) }

  start = rig.ties[edge].spot.point()
  chord = rig.ties[rig.tie_after(edge)].spot.point() - start
  inward = Point { x: -chord.y, y: chord.x } * if is_clockwise(rig) { 1.0 } else { -1.0 }
  count = (chord.length() / F64(lawn.square_size)).ceil().to_int_clamped(1, 200)
  radius = chord.length() / (8.0 * scallop)
  spacing = chord.length() / F64(count)

  List.filled_by(count, step => {
    along = F64(step) / F64(count)
    point = start + chord * along + inward * (4.0 * scallop * along * (1.0 - along))
    spot = if along == 0.0 { rig.ties[edge].spot } else { point.nearest_spot() }
    Knot { spot, edge, along, radius, spacing }
  })
}

fn is_clockwise(rig: Rig) -> Bool { twice_area(rig.ties.map(tie => tie.spot)) > 0 }

// This is positive if the loop runs clockwise on the plan.
fn twice_area(spots: [Spot]) -> Int {
  var total = 0
  for i, spot in spots {
    total += turn(Spot { x: 0, y: 0 }, spot, spots[(i + 1) % spots.size])
  }

  total
}

// No two segments of the loop meet, unless they're neighbors.
pub spec fn is_simple(spots: [Spot]) -> Bool {
  every later in 0..spots.size {
    every earlier in 0..later { not do_clash(spots, earlier, later) }
  }
}

spec fn do_clash(spots: [Spot], earlier: Int, later: Int) -> Bool {
  next = if later == spots.size - 1 { 0 } else { later + 1 }
  0 <= earlier
    and earlier + 1 < later < spots.size
    and next != earlier
    and do_meet(spots[earlier], spots[earlier + 1], spots[later], spots[next])
}

fn crosses_itself(spots: [Spot]) -> Bool {
  claim result == not is_simple(spots)

  for later in 2..spots.size {
    next = (later + 1) % spots.size
    prove next == if later == spots.size - 1 { 0 } else { later + 1 }

    // Neighboring segments always share a knot, and the last one is next to the first.
    for earlier in (if next == 0 { 1 } else { 0 })..later - 1 {
      invariant every done in 0..earlier { not do_clash(spots, done, later) }

      if do_meet(spots[earlier], spots[earlier + 1], spots[later], spots[next]) {
        prove do_clash(spots, earlier, later)
        return true
      }
    }
  }

  false
}

// Whether the segment from a to b crosses or touches the one from c to d.
fn do_meet(a: Spot, b: Spot, c: Spot, d: Spot) -> Bool {
  do_overlap(a.x, b.x, c.x, d.x)
    and do_overlap(a.y, b.y, c.y, d.y)
    and turn(a, b, c) * turn(a, b, d) <= 0
    and turn(c, d, a) * turn(c, d, b) <= 0
}

fn do_overlap(a: Int, b: Int, c: Int, d: Int) -> Bool {
  min(a, b) <= max(c, d) and min(c, d) <= max(a, b)
}

// The sign says which side of the line from a to b has c on it.
fn turn(a: Spot, b: Spot, c: Spot) -> Int { (b.x - a.x) * (c.y - a.y) - (b.y - a.y) * (c.x - a.x) }
