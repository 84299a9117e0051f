import ../rules/lawn { Slope }
import ../rules/plan { Plan }
import ../rules/samples { settled, square_rig, survey_of }

fn encloses(loops: [List<Point>], point: Point) -> Bool {
  var is_inside = false
  for points in loops {
    for i, a in points {
      b = points[(i + 1) % points.size]
      if (a.y < point.y) == (b.y < point.y) { continue }
      if a.x + (point.y - a.y) / (b.y - a.y) * (b.x - a.x) < point.x { is_inside = not is_inside }
    }
  }

  is_inside
}

test "a puddle's shore encloses just the cells that are under water" {
  survey = survey_of(Plan { rig: square_rig(), slope: Slope { to_right: 5 } })
  puddle = survey.puddles[0]
  shore = shore_of(puddle, survey)
  expect 200 < puddle.nodes.size < 1000
  for node, cell in survey.fabric.mesh.cells {
    expect encloses(shore, cell.center()) == puddle.nodes.has(node)
  }
}

test "the low places are just those below the standing height" {
  fabric = settled(square_rig())
  low = low_places(fabric, 180)
  expect low.size == 1
  for node, cell in fabric.mesh.cells {
    expect encloses(low, cell.center()) == (fabric.heights[node] < 180.0)
  }
}

test "smoothing leaves a course's ends where they are" {
  steps = [(0.0, 0.0), (3.0, 0.0), (3.0, 3.0)].map(((x, y)) => Point { x, y })
  expect smoothed(steps) == [steps[0], Point { x: 2.0, y: 1.0 }, steps[2]]
}
