import ./plan { Plan }
import ./samples { Scrawl, Sketch, pole, square_rig, survey_of, tie }

fn Survey.share_of(self, fate: Fate) -> F64 { F64(@counts.get(fate) else 0) / F64(@fates.size) }

fn Survey.wettest(self) -> Fate? { @counts.keys().max_by(fate => @counts.get(fate) else 0) }

test "there's no survey until the very sweep at which the fabric settles" {
  var fabric = Fabric(square_rig([pole(1000, 700, 400)]))
  while fabric.is_relaxing() {
    expect Survey.of(fabric, Slope {}) is none
    fabric.relax(1)
  }

  expect fabric.sweeps > 50 and Survey.of(fabric, Slope {}) is not none
}

test "a level canopy with no pole is one big puddle" {
  survey = survey_of(Plan { rig: square_rig() })
  [puddle] = survey.puddles else panic("there should be one puddle")
  expect survey.share_of(:puddle(0)) > 0.95
  expect (puddle.deepest.x - 1000).abs() <= 13 and (puddle.deepest.y - 700).abs() <= 13

  // It overflows at the middle of an edge, which is where the hem is lowest.
  hem_height = survey.fabric.heights[survey.fabric.mesh.knot_node(20)]
  bottom = survey.fabric.heights.min() else 0.0
  expect puddle.overflow.outlet is :mid_edge(_) and puddle.level.is_near(hem_height, 0.1)
  expect puddle.depth.is_near(hem_height - bottom, 0.1)

  // A shallow bowl holds about half of its area times its depth.
  box_liters = F64(puddle.nodes.size) * 625.0 * puddle.depth / 1000.0
  expect 0.4 * box_liters < puddle.liters < 0.55 * box_liters
}

test "a puddle overflows on the downhill side" {
  slopes = [
    Slope { to_front: -2 },
    Slope { to_right: 2 },
    Slope { to_front: 2 },
    Slope { to_right: -2 },
  ]
  for edge, slope in slopes {
    expect survey_of(Plan { rig: square_rig(), slope }).puddles[0].overflow.outlet
      == :mid_edge(edge)
  }
}

test "a tall middle pole sheds all the rain, about equally on each side" {
  survey = survey_of(Plan { rig: square_rig([pole(1000, 700, 500)]) })
  expect survey.puddles.is_empty()
  for side in 0..4 {
    share = survey.share_of(:outlet(:mid_edge(side))) + survey.share_of(:outlet(:near_tie(side)))
    expect share.is_near(0.25, 0.02)
  }
}

test "a corner that's staked down takes the most rain" {
  low = each(0..4)
  var rig = square_rig()
  rig.ties[low].height = 0
  expect survey_of(Plan { rig }).share_of(:outlet(:near_tie(low))) > 0.9
}

test "on a sloping lawn, rain leaves a level canopy on the downhill side" {
  rig = Rig { ..square_rig(), tension: :tight }
  expect survey_of(Plan { rig, slope: Slope { to_right: 10 } }).wettest() == :outlet(:mid_edge(1))
  expect survey_of(Plan { rig, slope: Slope { to_front: -10 } }).wettest() == :outlet(:mid_edge(0))
}

test "rain keeps to the true line of fall, even between the mesh's eight directions" {
  // From this cell, 1.4 m right of the pole and 0.4 m in front, rain should run straight away from
  // it.
  survey = survey_of(Plan { rig: Rig { ..square_rig([pole(1000, 700, 600)]), tension: :tight } })
  start = survey.fabric.mesh.cell_at(45, 29) else panic("the fabric covers this square")
  course = survey.drainage.course_from(start).map(node => survey.fabric.mesh.point_of(node))
  moved = course[8] - course[0]
  expect moved.x == 200.0 and 25.0 <= moved.y <= 75.0
}

test "on any canopy, the drips and the puddles share out every cell" (
  scrawl: Scrawl,
  slope: Slope,
) {
  pitched = scrawl.rig()
  _ = Fabric(pitched) catch _ { return }
  survey = survey_of(Plan { rig: pitched, slope })
  expect survey.drips.sum(drip => drip.cells) == survey.fabric.mesh.cells.size
  for fate, cells in survey.counts {
    expect cells == match fate {
      :outlet(outlet) =>
        survey.drips.filter(it => it.outlet == outlet and not it.is_overflow).sum(it => it.cells)
      :puddle(index) => survey.puddles[index].overflow.cells
    }
  }

  for index, puddle in survey.puddles {
    expect survey.share_of(:puddle(index)) > 0.0 and puddle.depth >= 0.0
  }
}

test "an outlet is the hem within 1.25 m of a tie-down, or the rest of an edge" {
  // The knots are 25 cm apart along the edge, so with the curve, the fifth is 128 cm from its end.
  knots = Mesh(square_rig()).knots
  outlets = [0, 4, 5, 35, 36, 40, 155, 156].map(knot => outlet_of(square_rig(), knots[knot]))
  expect outlets == [
    Outlet.near_tie(0), :near_tie(0), :mid_edge(0), :mid_edge(0), :near_tie(1), :near_tie(1),
    :mid_edge(3), :near_tie(0),
  ]
}

test "on a canopy that holds water, each puddle's figures follow from the fabric under it" (
  sketch: Sketch,
  tilt: Bool,
) {
  slope = Slope { to_right: if tilt { 1 } else { 0 } }
  survey = survey_of(Plan { rig: sketch.rig(), slope })
  mesh = survey.fabric.mesh
  levels = List.filled_by(mesh.node_count(), node => {
    survey.fabric.heights[node] - if tilt { (mesh.point_of(node).x - 1100.0) / 100.0 } else { 0.0 }
  })

  for puddle in survey.puddles {
    depths = puddle.nodes.map(node => puddle.level - levels[node])
    bottom = mesh.cell_over(puddle.deepest.point()) else panic("the deepest place is on the fabric")
    expect puddle.depth.is_near(depths.max() else 0.0, 0.001)
    expect puddle.depth.is_near(puddle.level - levels[bottom], 0.001)

    // A centimeter of water on a cell is 0.625 L.
    expect puddle.liters.is_near(0.625 * depths.sum(), 0.1)

    // The water stands as high as the lowest place round its shore.
    shore = puddle.nodes.flat_map(node => survey.drainage.places[node].ways.map(way => way.to))
    under_water = Set.of(puddle.nodes)
    lip = shore.filter(node => not under_water.has(node)).map(node => levels[node]).min()
    expect puddle.level.is_near(lip else 0.0, 0.001)
  }
}
