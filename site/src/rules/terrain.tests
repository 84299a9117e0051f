import ./drainage { Drainage }
import ./rig { Rig }
import ./samples { Sketch, settled, square_rig, tie }

// It lies flat on the grass, so it has exactly the lawn's slope.
fn laid_flat(rig: Rig) -> Fabric {
  settled(Rig { ties: rig.ties.map(it => tie(it.spot.x, it.spot.y, 0)) })
}

test "flat fabric falls as the lawn does at every cell, even beside the hem" (
  sketch: Sketch,
  slope: Slope,
) {
  fabric = laid_flat(sketch.rig())
  levels = levels_of(fabric, slope)
  fall = Point { x: F64(slope.to_right), y: F64(slope.to_front) } / 100.0
  for cell in fabric.mesh.cells {
    expect (downhill_at(fabric.mesh, levels, cell) - fall).length() < 0.000001
  }
}

test "rain on flat fabric runs to the hem within a square or two of the true line of fall" (
  slope: Slope,
) {
  if slope == Slope {} { return }
  fabric = laid_flat(square_rig())
  drainage = Drainage(places_of(fabric, slope))
  fall = Point { x: F64(slope.to_right), y: F64(slope.to_front) }
  for node, cell in fabric.mesh.cells {
    run = fabric.mesh.point_of(drainage.ends[node]) - cell.center()
    drift = (run.x * fall.y - run.y * fall.x).abs() / fall.length()
    expect drainage.ends[node] >= fabric.mesh.cells.size and run.dot(fall) >= 0.0 and drift < 60.0
  }
}

test "water can only step from a cell to a knot that's close by" (sketch: Sketch) {
  fabric = laid_flat(sketch.rig())
  for node, cell in fabric.mesh.cells {
    for to in neighbors_of(fabric.mesh, cell) {
      expect to != node and (fabric.mesh.point_of(to) - cell.center()).length() < 52.0
    }
  }
}
