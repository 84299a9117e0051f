// What threatens one table, and whether it has room.
import fields
import ./fabric { Fabric }
import ./furniture { Table }
import ./hem { Part }
import ./mesh { Mesh }
import ./plan { Plan }
import ./rig { Pole }
import ./survey { Drip, Survey }
import ./lawn
import ./walls

part proofs/threats

// Knots and cells are a square apart, so one that's within half of that may be over the table.
const margin = 13

pub type Cover = covered | near_hem | uncovered

// The verdict on one table, from best to worst.
pub type Status = dry | no_room | threatened
pub Status is fields.Fields

// `puddles` has the index of each that hangs over the table, and `poles` of each that stands in it.
// `headroom` is the least that there is above it, unless there's no fabric there.
pub data Threats {
  drips: List<Drip>,
  puddles: List<Size>,
  cover: Cover,
  headroom: F64?,
  is_low: Bool,
  poles: List<Size>,
}

// A lack of room doesn't get anything wet, so it's no threat.
pub fn Threats.is_flagged(self) -> Bool {
  not @drips.is_empty() or not @puddles.is_empty() or @cover != :covered
}

pub fn Threats.status(self) -> Status {
  if @is_flagged() { return :threatened }
  if @is_low or not @poles.is_empty() { :no_room } else { :dry }
}

pub fn threats_to(table: Table, survey: Survey, plan: Plan) -> Threats {
  claim are_threats_to(result, table, survey, plan)
  claim result.is_flagged() == is_threatened(table, survey, plan)
  claim is_status_of(result.status(), table, survey, plan)
  claim every drip in survey.drips {
    if furniture.is_under(table, drip.spot) { result.is_flagged() }
  }

  above = cells_above(table, survey.fabric.mesh)
  prove every node in above { not survey.fabric.heights[node].is_nan() }
  headroom = above.map(cell => survey.fabric.heights[cell]).min()
  cover = cover_of(table, survey.fabric.mesh, plan)

  // A table that's outside the hem or across it isn't behind any wall.
  drips = survey.drips.filter(drip => {
    table.is_near(drip.spot, plan.wind.reach)
      and (cover == :uncovered or not walls.is_walled(plan, drip.part))
  })

  Threats {
    drips,
    puddles: puddles_among(above, survey),
    cover,
    headroom,
    is_low: headroom is some(least) and least < F64(plan.standing_height),
    poles: poles_in(table, plan.rig.poles),
  }
}

pub fn cover_of(table: Table, mesh: Mesh, plan: Plan) -> Cover {
  claim (result == :covered) == is_sheltered(table, mesh, plan)
  claim (result == :uncovered) == not is_under_canopy(table, mesh)

  if mesh.cell_over(table.spot.point()) is none { return :uncovered }
  if mesh.knots.any(knot => table.is_near(knot.spot, margin)) { return :uncovered }
  does_rain_blow_in = mesh.knots.any(knot => {
    table.is_near(knot.spot, plan.wind.reach) and not walls.is_walled(plan, knot.part())
  })

  if does_rain_blow_in { :near_hem } else { :covered }
}

fn cells_above(table: Table, mesh: Mesh) -> List<Size> {
  claim every node in result { is_over(table, mesh, node) }
  claim every node in 0..mesh.cells.size {
    if is_over(table, mesh, node) { result.has(node) }
  }

  (top, bottom) = squares_near(table.spot.y, table.half_depth())
  (left, right) = squares_near(table.spot.x, table.half_width())

  var cells = List<Size>()
  for row in top..bottom {
    invariant every node in cells { is_over(table, mesh, node) }
    invariant every node, cell in mesh.cells {
      if is_over(table, mesh, node) and cell.row < row { cells.has(node) }
    }

    for column in left..right {
      invariant every node, cell in mesh.cells {
        if is_over(table, mesh, node)
            and (cell.row < row or (cell.row == row and cell.column < column)) {
          cells.has(node)
        }
      }

      node = mesh.cell_at(column, row) else continue
      if table.is_near(mesh.cells[node].spot(), margin) { cells.push(node) }
    }
  }

  cells
}

// The first row or column that may be over a table, and the one after the last.
fn squares_near(middle: Int, half_size: Int) -> (Int, Int) {
  (
    (middle - half_size - margin).floor_div(lawn.square_size),
    (middle + half_size + margin).floor_div(lawn.square_size) + 1,
  )
}

fn puddles_among(cells: [Size], survey: Survey) -> List<Size> {
  claim every index in result { index < survey.puddles.size }
  claim every index, puddle in survey.puddles {
    result.has(index) == any node in puddle.nodes { cells.has(node) }
  }

  // This follows from those, but without it the prover can't show when `threats_to` flags a table.
  claim result.is_empty() == every puddle in survey.puddles {
    every node in puddle.nodes { not cells.has(node) }
  }

  among = Set.of(cells)
  var found = List<Size>()
  for index, puddle in survey.puddles {
    if puddle.nodes.any(cell => among.has(cell)) { found.push(index) }
  }

  found
}

fn poles_in(table: Table, poles: [Pole]) -> List<Size> {
  claim are_poles_in(result, table, poles)

  // This follows from that, but without it the prover can't show when a table has no room.
  claim result.is_empty() == every pole in poles { not furniture.is_under(table, pole.spot) }

  var found = List<Size>()
  for index, pole in poles {
    if table.is_near(pole.spot, 0) { found.push(index) }
  }

  found
}

// The rest says what the claims above mean. It's kept apart from the code, so that it can check it.

// A threat comes before a lack of room.
pub spec fn is_status_of(status: Status, table: Table, survey: Survey, plan: Plan) -> Bool {
  match status {
    :threatened => is_threatened(table, survey, plan)
    :no_room => not is_threatened(table, survey, plan) and not has_room(table, survey.fabric, plan)
    :dry => not is_threatened(table, survey, plan) and has_room(table, survey.fabric, plan)
  }
}

// A table is threatened if the wind can carry a drip to it or blow rain in from the hem, if a
// puddle hangs over it, or if it's in the open.
pub spec fn is_threatened(table: Table, survey: Survey, plan: Plan) -> Bool {
  mesh = survey.fabric.mesh
  (any drip in survey.drips { splashes(drip, table, mesh, plan) })
    or (any puddle in survey.puddles {
      any node in puddle.nodes { is_over(table, mesh, node) }
    })
    or not is_sheltered(table, mesh, plan)
}

// The wind can carry a drip to the table, unless it falls from a wall that the table is behind.
spec fn splashes(drip: Drip, table: Table, mesh: Mesh, plan: Plan) -> Bool {
  table.is_near(drip.spot, plan.wind.reach)
    and not (walls.has_wall_at(plan, drip.part) and is_under_canopy(table, mesh))
}

// There's room to stand under all the fabric that's over the table, and no pole stands on it.
pub spec fn has_room(table: Table, fabric: Fabric, plan: Plan) -> Bool {
  (every node, height in fabric.heights {
    if is_over(table, fabric.mesh, node) { height >= F64(plan.standing_height) }
  }) and every pole in plan.rig.poles { not furniture.is_under(table, pole.spot) }
}

// The table is under the canopy, and any of the hem that's within the wind's reach is walled.
spec fn is_sheltered(table: Table, mesh: Mesh, plan: Plan) -> Bool {
  is_under_canopy(table, mesh) and every knot in mesh.knots {
    if table.is_near(knot.spot, plan.wind.reach) { walls.has_wall_at(plan, knot.part()) }
  }
}

// There's fabric over the table's middle, and none of the hem is over the table.
spec fn is_under_canopy(table: Table, mesh: Mesh) -> Bool {
  mesh.cell_over(table.spot.point()) is not none
    and every knot in mesh.knots { not table.is_near(knot.spot, margin) }
}

// Every threat is found, and nothing that isn't one.
pub spec fn are_threats_to(found: Threats, table: Table, survey: Survey, plan: Plan) -> Bool {
  found.drips == survey.drips.filter(drip => splashes(drip, table, survey.fabric.mesh, plan))
    and are_puddles_over(found.puddles, table, survey)
    and is_headroom_over(found.headroom, table, survey.fabric)
    and found.is_low == (found.headroom is some(least) and least < F64(plan.standing_height))
    and are_poles_in(found.poles, table, plan.rig.poles)
}

// They're the poles whose spots are on the table, in order.
spec fn are_poles_in(found: [Size], table: Table, poles: [Pole]) -> Bool {
  (every index in found { index < poles.size })
    and (every index, pole in poles { found.has(index) == furniture.is_under(table, pole.spot) })
    and every i in 1..found.size { found[i - 1] < found[i] }
}

spec fn are_puddles_over(found: [Size], table: Table, survey: Survey) -> Bool {
  (every index in found { index < survey.puddles.size }) and every index, puddle in survey.puddles {
    found.has(index) == any node in puddle.nodes { is_over(table, survey.fabric.mesh, node) }
  }
}

// The headroom is the height of the lowest cell over the table.
spec fn is_headroom_over(headroom: F64?, table: Table, fabric: Fabric) -> Bool {
  (every node, height in fabric.heights {
    if is_over(table, fabric.mesh, node) { headroom is some(least) and least <= height }
  })
    and if headroom is some(least) {
      any node, height in fabric.heights { is_over(table, fabric.mesh, node) and least == height }
    }
}

spec fn is_over(table: Table, mesh: Mesh, node: Int) -> Bool {
  0 <= node < mesh.cells.size and table.is_near(mesh.cells[node].spot(), margin)
}
