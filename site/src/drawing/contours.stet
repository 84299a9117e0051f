// Smooth outlines of where a value that's known at each cell is above some level.
import ../rules/lawn { Point }
import ../rules/mesh { Cell, Mesh }

// Values are carried this many squares past the last cell, so that an outline runs right up to the
// hem. The drawing clips off the rest.
const spread = 3
const border = spread + 1
const columns = lawn.columns + 2 * border
const rows = lawn.rows + 2 * border

const nothing = -1e9

// A value for each square of the lawn and of a border round it. `blocks` has the top left square of
// each two by two block that has any value in it.
pub type Field { values: List<F64>, blocks: List<Size> }

// `values` starts with one for each of the mesh's cells.
pub fn Field.new(mesh: Mesh, values: [F64]) -> Field {
  var grid = List.filled(columns * rows, nothing)
  var newest = mesh.cells.map(cell => square_of(cell))
  for i, square in newest { grid[square] = values[i] }

  for _ in 0..spread { newest = spread_from(newest, edit grid) }

  var blocks = List<Size>()
  for block in 0..columns * (rows - 1) - 1 {
    if corners_of(block).any(square => grid[square] != nothing) { blocks.push(block) }
  }

  Field { values: grid, blocks }
}

fn square_of(cell: Cell) -> Size { (cell.row + border) * columns + cell.column + border }

fn center_of(square: Size) -> Point {
  lawn.square_center(square % columns - border, square / columns - border)
}

// They're in clockwise order.
fn corners_of(block: Size) -> [Size; 4] { [block, block + 1, block + columns + 1, block + columns] }

// Copies each square's value to its empty neighbors, and returns those.
fn spread_from(squares: [Size], edit grid: List<F64>) -> List<Size> {
  var reached = List<Size>()
  for square in squares {
    for neighbor in [square - 1, square + 1, square - columns, square + columns] {
      if grid[neighbor] != nothing { continue }
      grid[neighbor] = grid[square]
      reached.push(neighbor)
    }
  }

  reached
}

// The line from a square that's at or above the level to a neighbor that's below it.
data Edge { high: Size, low: Size }

// The loops that enclose every value at or above a level. A hole runs the other way round.
pub fn Field.loops_above(self, level: F64) -> List<List<Point>> {
  var following = @links_at(level)
  var loops = List<List<Point>>()
  for first in following.keys() {
    var points = List<Point>(), edge = first
    while following.swap_remove(edge) is some(next) {
      points.push(@crossing_on(edge, level))
      edge = next
    }

    if not points.is_empty() { loops.push(points) }
  }

  loops
}

// This is marching squares. In each block, it joins the edge where an outline comes in to the one
// where it leaves.
fn Field.links_at(self, level: F64) -> Map<Edge, Edge> {
  var following = Map<Edge, Edge>()
  for block in @blocks {
    is_high = @values[block] >= level
    is_plain = (@values[block + 1] >= level) == is_high
      and (@values[block + columns] >= level) == is_high
      and (@values[block + columns + 1] >= level) == is_high
    if is_plain { continue }

    corners = corners_of(block)
    for start in 0..4 {
      if @values[corners[start]] < level or @values[corners[(start + 1) % 4]] >= level { continue }
      var end = start + 2
      while @values[corners[end % 4]] < level { end += 1 }

      entry = Edge { high: corners[start], low: corners[(start + 1) % 4] }
      following[entry] = Edge { high: corners[end % 4], low: corners[(end - 1) % 4] }
    }
  }

  following
}

fn Field.crossing_on(self, edge: Edge, level: F64) -> Point {
  part = (@values[edge.high] - level) / (@values[edge.high] - @values[edge.low])
  center_of(edge.high) * (1.0 - part) + center_of(edge.low) * part
}
