// What threatens one table.
import ./furniture { Table }
import ./plan { Plan }
import ./survey { Drip, Survey }
import ./lawn

// Knots and cells are a square apart, so one that's within half of that may be over the table.
const margin = 13

pub type Cover = covered | near_edge | uncovered

// `puddles` has the index of each that hangs over the table. `headroom` is the least that there is
// above it, unless there's no fabric there.
pub data Threats {
  drips: List<Drip>,
  puddles: List<Size>,
  cover: Cover,
  headroom: F64?,
  is_low: Bool,
}

// Low headroom is a nuisance, but doesn't get anything wet.
pub fn Threats.is_flagged(self) -> Bool {
  not @drips.is_empty() or not @puddles.is_empty() or @cover != :covered
}

pub fn threats_to(table: Table, survey: Survey, plan: Plan) -> Threats {
  claim result.drips == survey.drips.filter(drip => table.is_near(drip.spot, plan.wind.reach))
  claim every drip in survey.drips {
    if furniture.is_under(table, drip.spot) { result.is_flagged() }
  }

  above = cells_above(table, survey)
  headroom = above.map(cell => survey.fabric.heights[cell]).min()
  Threats {
    drips: survey.drips.filter(drip => table.is_near(drip.spot, plan.wind.reach)),
    puddles: puddles_among(above, survey),
    cover: cover_of(table, survey, plan),
    headroom,
    is_low: headroom is some(least) and least < F64(plan.standing_height),
  }
}

fn cells_above(table: Table, survey: Survey) -> List<Size> {
  var cells = List<Size>()
  for row in squares_near(table.spot.y, table.half_depth()) {
    for column in squares_near(table.spot.x, table.half_width()) {
      cell = survey.fabric.mesh.cell_at(column, row) else continue
      if table.is_near(lawn.square_center(column, row).nearest_spot(), margin) { cells.push(cell) }
    }
  }

  cells
}

fn squares_near(middle: Int, half_size: Int) -> List<Int> {
  first = (middle - half_size - margin).floor_div(lawn.square_size)
  last = (middle + half_size + margin).floor_div(lawn.square_size)
  List.filled_by(last - first + 1, i => first + i)
}

fn puddles_among(cells: [Size], survey: Survey) -> List<Size> {
  among = Set.of(cells)
  var found = List<Size>()
  for index, puddle in survey.puddles {
    if puddle.nodes.any(cell => among.has(cell)) { found.push(index) }
  }

  found
}

fn cover_of(table: Table, survey: Survey, plan: Plan) -> Cover {
  mesh = survey.fabric.mesh
  if mesh.cell_over(table.spot.point()) is none { return :uncovered }
  if mesh.knots.any(knot => table.is_near(knot.spot, margin)) { return :uncovered }
  if mesh.knots.any(knot => table.is_near(knot.spot, plan.wind.reach)) { return :near_edge }
  :covered
}
