// The mesh has a cell for each square of lawn whose center is inside the hem. Its nodes are
// numbered with the cells first, and then the hem's knots.
import ./hem { Knot, Tangle }
import ./lawn { Point, Spot }
import ./rig { Rig }

pub data Cell { column: lawn.Column, row: lawn.Row }

pub type Mesh {
  pub readonly cells: List<Cell>,
  pub readonly knots: List<Knot>,
  cell_by_square: List<Size?>,
  row_crossings: List<List<Crossing>>,
  column_crossings: List<List<Crossing>>,
}
  claim not @cells.is_empty()
  claim is_index_of(@cell_by_square, @cells)
  // No mesh is cut for a hem that crosses itself.
  claim hem.is_simple(@knots.map(knot => knot.spot))

// Each cell is found at its own square and no other, so no square has two.
spec fn is_index_of(cell_by_square: [Size?], cells: [Cell]) -> Bool {
  cell_by_square.size == lawn.rows * lawn.columns
    and (every node, cell in cells { cell_by_square[square_of(cell)] == node })
    and every square, found in cell_by_square {
      if found is some(node) { node < cells.size and square_of(cells[node]) == square }
    }
}

spec fn square_of(cell: Cell) -> Int { cell.row * lawn.columns + cell.column }

// The hem crosses a row or a column at `position`, part of the way from one knot to the next.
data Crossing { position: F64, knot: Size, along: F64 }

// What lies beside a cell. That's another cell, or else a bit of hem that's `gap` away, and `along`
// the way from one node to another.
pub type Side = cell(Size) | hem(from: Size, to: Size, along: F64, gap: F64)

pub fn Side.gap(self) -> F64 {
  match self {
    :cell(_) => F64(lawn.square_size)
    :hem(_, _, _, gap) => gap
  }
}

// Fails with a Tangle if no fabric fits the tie-downs.
pub fn Mesh.new(rig: Rig) -> Mesh {
  claim if succeeds { hem.is_tied_to(rig, result.knots) }

  knots = hem.knots_of(rig)
  points = knots.map(knot => knot.spot.point())
  mirrored = points.map(point => Point { x: point.y, y: point.x })
  row_crossings = List.filled_by(lawn.rows, row => crossings_of(points, row))
  column_crossings = List.filled_by(lawn.columns, column => crossings_of(mirrored, column))

  var cells = List<Cell>()
  var cell_by_square: List<Size?> = List.filled(lawn.rows * lawn.columns, none)
  for row, crossings in row_crossings {
    invariant is_index_of(cell_by_square, cells) and every cell in cells { cell.row < row }

    for column in 0..lawn.columns {
      invariant is_index_of(cell_by_square, cells)

      x = lawn.square_center(column, row).x
      if crossings.count(crossing => crossing.position < x) % 2 == 0 { continue }
      cell_by_square[row * lawn.columns + column] = cells.size
      cells.push(Cell { column, row })
    }
  }

  if cells.is_empty() { fail Tangle.no_room_inside }
  Mesh { cells, knots, cell_by_square, row_crossings, column_crossings }
}

// Where a loop crosses the line through the middle of a row. That line is at a half centimeter and
// knots are at whole ones, so it never passes through a knot.
fn crossings_of(points: [Point], row: Int) -> List<Crossing> {
  y = lawn.square_center(0, row).y
  var crossings = List<Crossing>()
  for knot, start in points {
    end = points[(knot + 1) % points.size]
    if (start.y < y) == (end.y < y) { continue }
    along = (y - start.y) / (end.y - start.y)
    crossings.push(Crossing { position: start.x + along * (end.x - start.x), knot, along })
  }

  crossings
}

pub fn Cell.center(self) -> Point { lawn.square_center(@column, @row) }

// Its center, to the centimeter.
pub fn Cell.spot(self) -> Spot { Spot { x: middle_of(@column), y: middle_of(@row) } }

fn middle_of(line: Int) -> Int { line * lawn.square_size + lawn.square_size.ceil_div(2) }

pub fn Mesh.node_count(self) -> Size { @cells.size + @knots.size }

pub fn Mesh.point_of(self, node: Size) -> Point {
  if node < @cells.size { @cells[node].center() } else { @knots[node - @cells.size].spot.point() }
}

pub fn Mesh.cell_at(self, column: Int, row: Int) -> Size? {
  claim if result is some(node) { node < @cells.size }
  claim every node, cell in @cells {
    (result == node) == (cell.column == column and cell.row == row)
  }

  if not (0 <= column < lawn.columns and 0 <= row < lawn.rows) { return none }
  @cell_by_square[row * lawn.columns + column]
}

pub fn Mesh.cell_over(self, point: Point) -> Size? {
  square = point / F64(lawn.square_size)
  @cell_at(try square.x.floor().to_int(), try square.y.floor().to_int())
}

// The node of a knot, counting on round the loop in either direction.
pub fn Mesh.knot_node(self, knot: Int) -> Size { @cells.size + knot.floor_mod(@knots.size) }

// The node of the knot that's nearest to a point.
pub fn Mesh.knot_nearest(self, point: Point) -> Size {
  var nearest = 0, least = F64.infinity()
  for i, knot in @knots {
    offset = knot.spot.point() - point
    if offset.dot(offset) < least { (nearest, least) = (i, offset.dot(offset)) }
  }

  @knot_node(nearest)
}

// A point that's outside the mesh is moved onto the hem.
pub fn Mesh.kept_inside(self, point: Point) -> Point {
  if @cell_over(point) is none { @point_of(@knot_nearest(point)) } else { point }
}

pub fn Mesh.sides_of(self, cell: Cell) -> [Side; 4] {
  [@side_of(cell, -1, 0), @side_of(cell, 1, 0), @side_of(cell, 0, -1), @side_of(cell, 0, 1)]
}

fn Mesh.side_of(self, cell: Cell, right: Int, down: Int) -> Side {
  claim match result {
    :cell(other) => @cell_at(cell.column + right, cell.row + down) == other
    :hem(from, to, _, _) => @cell_at(cell.column + right, cell.row + down) is none
      and from >= @cells.size
      and to >= @cells.size
  }

  if @cell_at(cell.column + right, cell.row + down) is some(other) { return :cell(other) }
  if down == 0 {
    @hem_beside(@row_crossings[cell.row], cell.center().x, right)
  } else {
    @hem_beside(@column_crossings[cell.column], cell.center().y, down)
  }
}

fn Mesh.hem_beside(self, crossings: [Crossing], center: F64, direction: Int) -> Side {
  border = center + F64(direction * lawn.square_size) / 2.0
  nearest = crossings.min_by(crossing => (crossing.position - border).abs())
    else panic("a line through a cell has to cross the hem")
  gap = (nearest.position - center).abs()
  :hem(@knot_node(nearest.knot), @knot_node(nearest.knot + 1), nearest.along, gap)
}
