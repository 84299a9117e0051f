import ./samples { Sketch, square_rig, tie }

test "there's a cell for each square whose center is inside the hem" {
  // Each scallop is 60 cm deep. It's 890 cm wide at the first row's centers, and 612 at the
  // second's.
  expect Mesh(square_rig()).cells.size == 40 * 40 - 4 * (36 + 24)
}

test "a cell is found under the fabric, and none in a scallop or off the lawn" {
  mesh = Mesh(square_rig())
  middle = mesh.cell_over(Point { x: 1010.0, y: 710.0 }) else panic("the middle is covered")
  expect mesh.cells[middle] == Cell { column: 40, row: 28 }
  expect mesh.cell_over(Point { x: 1010.0, y: 240.0 }) is none
  expect mesh.cell_over(Point { x: -5.0, y: 710.0 }) is none
}

test "the notch of an L has no cells" {
  corners = [(200, 200), (1800, 200), (1800, 700), (900, 700), (900, 1300), (200, 1300)]
  mesh = Mesh(Rig { ties: corners.map(((x, y)) => tie(x, y)) })
  expect mesh.cell_over(Point { x: 1400.0, y: 1000.0 }) is none
  expect mesh.cell_over(Point { x: 1400.0, y: 450.0 }) is not none
  expect mesh.cell_over(Point { x: 550.0, y: 1000.0 }) is not none
}

test "where a cell has no neighbor, it meets the hem within a square" {
  mesh = Mesh(Rig { ties: [tie(300, 250), tie(1900, 500), tie(800, 1400)] })
  for cell in mesh.cells {
    for side in mesh.sides_of(cell) {
      :hem(from, to, along, gap) = side else continue
      meeting = mesh.point_of(from) * (1.0 - along) + mesh.point_of(to) * along
      expect gap <= 25.0 and (meeting - cell.center()).length().is_near(gap, 0.001)
    }
  }
}

// Whether the hem winds round the center of a square. This is exact, since it counts in half
// centimeters, and it looks to the right where the mesh looks to the left.
fn winds_round(knots: [Knot], column: Int, row: Int) -> Bool {
  corners = knots.map(knot => (2 * knot.spot.x - 50 * column - 25, 2 * knot.spot.y - 50 * row - 25))
  var turns = 0
  for i, (x, y) in corners {
    (next_x, next_y) = corners[(i + 1) % corners.size]
    side = x * next_y - y * next_x
    if y < 0 < next_y and side >= 0 { turns += 1 }
    if next_y < 0 < y and side <= 0 { turns -= 1 }
  }

  turns != 0
}

test "on any canopy, the cells are the squares that the hem winds round" (sketch: Sketch) {
  mesh = Mesh(sketch.rig()) catch _ { return }
  for row in 0..lawn.rows {
    for column in 0..lawn.columns {
      expect (mesh.cell_at(column, row) is not none) == winds_round(mesh.knots, column, row)
    }
  }
}

test "a cell's spot is the nearest to its center" (cell: Cell) {
  expect cell.spot() == cell.center().nearest_spot()
}

test "a canopy in the lawn's corner has no cell just off the lawn" {
  mesh = Mesh(Rig { ties: [tie(0, 0), tie(200, 0), tie(200, 200), tie(0, 200)] })
  expect mesh.cell_over(Point { x: 5.0, y: 5.0 }) is not none
  expect mesh.cell_over(each(Point { x: -5.0, y: 5.0 }, Point { x: 5.0, y: -5.0 })) is none
}
