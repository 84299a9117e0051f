// The spots on the lawn where a pole or a table could stand.
import ../furniture { Table }
import ../lawn { Spot }
import ../mesh { Mesh }
import ../plan { Plan }
import ../rig { Rig }

// The gap that's left between two tables, and between a table and a pole.
const aisle = 60
const pole_clearance = 40

// A pole that's nearer than this to another would only hold up fabric that's already held.
const pole_spacing = 100

// Every corner of every square on the lawn, with the nearest first.
pub fn spots_by_distance(from: Spot) -> List<Spot> {
  var spots = List<Spot>()
  for y in 0..=lawn.depth by lawn.square_size {
    for x in 0..=lawn.width by lawn.square_size { spots.push(Spot { x, y }) }
  }

  spots.sorted_by(spot => squared_distance(spot, from))
}

pub fn squared_distance(a: Spot, b: Spot) -> Int {
  (a.x - b.x) * (a.x - b.x) + (a.y - b.y) * (a.y - b.y)
}

pub fn is_free_for_pole(plan: Plan, spot: Spot) -> Bool {
  plan.tables.all(table => not table.is_near(spot, pole_clearance))
    and plan.rig.poles.all(pole => squared_distance(pole.spot, spot) >= pole_spacing * pole_spacing)
}

pub fn is_free_for_table(plan: Plan, table: Table) -> Bool {
  plan.rig.poles.all(pole => not table.is_near(pole.spot, pole_clearance))
    and plan.tables.all(other => are_apart(table, other))
}

pub fn are_apart(a: Table, b: Table) -> Bool {
  (a.spot.x - b.spot.x).abs() >= a.half_width() + b.half_width() + aisle
    or (a.spot.y - b.spot.y).abs() >= a.half_depth() + b.half_depth() + aisle
}

// The first spot that's under the fabric, or else just the first.
pub fn first_under_fabric(spots: [Spot], pitched: Rig, is_under: fn(Mesh, Spot) -> Bool) -> Spot? {
  mesh = Mesh(pitched) catch _ { return spots.first() }
  spots.first_where(spot => is_under(mesh, spot)) else spots.first()
}
