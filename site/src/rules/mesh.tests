import ./samples { square_rig, tie }

test "there's a cell for each square whose center is inside the hem" {
  // Each scallop is 60 cm deep. It's 890 cm wide at the first row's centers, and 612 at the
  // second's.
  expect Mesh(square_rig()).cells.size == 40 * 40 - 4 * (36 + 24)
}

test "a cell is found under the fabric, and none in a scallop or off the lawn" {
  mesh = Mesh(square_rig())
  middle = mesh.cell_over(Point { x: 1010.0, y: 710.0 }) else panic("the middle is covered")
  expect mesh.cells[middle] == Cell { column: 40, row: 28 }
  expect mesh.cell_over(Point { x: 1010.0, y: 240.0 }) is none
  expect mesh.cell_over(Point { x: -5.0, y: 710.0 }) is none
}

test "the notch of an L has no cells" {
  corners = [(200, 200), (1800, 200), (1800, 700), (900, 700), (900, 1300), (200, 1300)]
  mesh = Mesh(Rig { ties: corners.map(((x, y)) => tie(x, y)) })
  expect mesh.cell_over(Point { x: 1400.0, y: 1000.0 }) is none
  expect mesh.cell_over(Point { x: 1400.0, y: 450.0 }) is not none
  expect mesh.cell_over(Point { x: 550.0, y: 1000.0 }) is not none
}

test "where a cell has no neighbor, it meets the hem within a square" {
  mesh = Mesh(Rig { ties: [tie(300, 250), tie(1900, 500), tie(800, 1400)] })
  for cell in mesh.cells {
    for side in mesh.sides_of(cell) {
      :hem(from, to, along, gap) = side else continue
      meeting = mesh.point_of(from) * (1.0 - along) + mesh.point_of(to) * along
      expect gap <= 25.0 and (meeting - cell.center()).length().is_near(gap, 0.001)
    }
  }
}
