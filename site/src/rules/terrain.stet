// The fabric as the rain meets it. Each node of the mesh is a place, and the hem's are the rim.
import ./drainage { Micrometers, Place, Way }
import ./fabric { Fabric }
import ./lawn { Point, Slope }
import ./mesh { Cell, Mesh, Side }

const micrometers_per_cm = 10_000.0

pub fn places_of(fabric: Fabric, slope: Slope) -> List<Place> {
  claim is_ground_of(result, fabric, slope)

  levels = levels_of(fabric, slope)
  List.filled_by(levels.size, node => Place {
    height: to_micrometers(levels[node]),
    ways: if node < fabric.mesh.cells.size { ways_from(fabric.mesh, levels, node) } else { [] },
  })
}

// There's a place for each node, at the fabric's height there plus the lawn's. Water can go from a
// cell to each one that touches it, and to no other cell. It can't leave a knot.
pub spec fn is_ground_of(places: [Place], fabric: Fabric, slope: Slope) -> Bool {
  places.size == fabric.heights.size and every node, place in places {
    place.height
        == to_micrometers(fabric.heights[node] + slope.ground_at(fabric.mesh.point_of(node)))
      and if node < fabric.mesh.cells.size {
        are_ways_from(fabric.mesh, node, place.ways)
      } else {
        place.ways.is_empty()
      }
  }
}

spec fn are_ways_from(mesh: Mesh, node: Int, ways: [Way]) -> Bool {
  0 <= node < mesh.cells.size and not ways.is_empty() and every other, cell in mesh.cells {
    (any way in ways { way.to == other }) == do_touch(mesh.cells[node], cell)
  }
}

spec fn do_touch(a: Cell, b: Cell) -> Bool {
  max((a.column - b.column).abs(), (a.row - b.row).abs()) == 1
}

fn to_micrometers(cm: F64) -> Micrometers {
  (cm * micrometers_per_cm).round().to_int_clamped(-100_000_000, 100_000_000)
}

pub fn to_cm(micrometers: Int) -> F64 { F64(micrometers) / micrometers_per_cm }

// Each node's height above the middle of the lawn. The grass is a plane, which doesn't change how
// the fabric hangs above it, so its slope is only added here.
pub fn levels_of(fabric: Fabric, slope: Slope) -> List<F64> {
  List.filled_by(
    fabric.heights.size,
    node => fabric.heights[node] + slope.ground_at(fabric.mesh.point_of(node)),
  )
}

// The direction in which the fabric falls fastest at a cell. Its length is the steepness.
pub fn downhill_at(mesh: Mesh, levels: [F64], cell: Cell) -> Point {
  [left, right, up, down] = mesh.sides_of(cell)
  Point { x: fall_between(levels, left, right), y: fall_between(levels, up, down) }
}

fn fall_between(levels: [F64], before: Side, after: Side) -> F64 {
  (level_of(levels, before) - level_of(levels, after)) / max(before.gap() + after.gap(), 1.0)
}

fn level_of(levels: [F64], side: Side) -> F64 {
  match side {
    :cell(other) => levels[other]
    :hem(from, to, along, _) => levels[from] * (1.0 - along) + levels[to] * along
  }
}

fn ways_from(mesh: Mesh, levels: [F64], node: Size) -> List<Way> {
  claim are_ways_from(mesh, node, result)

  cell = mesh.cells[node]
  heading = heading_at(cell, downhill_at(mesh, levels, cell))
  neighbors_of(mesh, cell).map(to => {
    step = mesh.point_of(to) - cell.center()
    Way { to, aim: step.dot(heading) / step.length() }
  })
}

// Water can run to any of the eight cells round it, or to the hem beside it.
fn neighbors_of(mesh: Mesh, cell: Cell) -> List<Size> {
  claim not result.is_empty()
  claim every node, other in mesh.cells { result.has(node) == do_touch(cell, other) }

  var targets = List<Size>()
  for side in mesh.sides_of(cell) {
    match side {
      :cell(other) => targets.push(other)
      :hem(from, to, _, _) => targets.extend([from, to])
    }
  }

  for (right, down) in [(-1, -1), (1, -1), (-1, 1), (1, 1)] {
    if mesh.cell_at(cell.column + right, cell.row + down) is some(other) { targets.push(other) }
  }

  targets
}

// Always taking the steepest of eight steps would bend water by up to 22°, and gather it into
// streams that aren't there. So straight and diagonal steps are mixed, as in a line of pixels, to
// follow the true fall on average.
fn heading_at(cell: Cell, downhill: Point) -> Point {
  (across, along) = (downhill.x.abs(), downhill.y.abs())
  Point {
    x: if across >= along * threshold(cell.row) { downhill.x.sign() } else { 0.0 },
    y: if along >= across * threshold(cell.column) { downhill.y.sign() } else { 0.0 },
  }
}

// Steps of the golden ratio spread evenly between 0 and 1, over any run of rows or columns.
fn threshold(line: Int) -> F64 { (F64(line + 1) * 0.618034).floor_mod(1.0) }
