import ../rules/samples { square_rig }

const middle = Point { x: 1000.0, y: 700.0 }

// A field whose value at each cell comes from how far that is from the canopy's middle.
fn field_by(value_at: fn(F64) -> F64) -> Field {
  mesh = Mesh(square_rig()) catch _ { panic("a square isn't tangled") }
  Field(mesh, mesh.cells.map(cell => value_at((cell.center() - middle).length())))
}

test "a cone's contour is one circle, and there's none above its peak" {
  cone = field_by(distance => 500.0 - distance)
  [circle] = cone.loops_above(300.0) else panic("there should be one loop")
  expect circle.size > 50 and circle.all(point => (point - middle).length().is_near(200.0, 1.0))
  expect cone.loops_above(501.0).is_empty()
}

test "a bowl's contour is a hole in a loop that's outside the hem" {
  loops = field_by(distance => distance).loops_above(200.0).sorted_by(points => points.size)
  [hole, outside] = loops else panic("there should be two loops")
  expect hole.all(point => (point - middle).length().is_near(200.0, 1.0))
  expect outside.all(point => (point - middle).length() > 480.0)
}
