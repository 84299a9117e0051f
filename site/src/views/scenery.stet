// What's in the side view besides the fabric: the lawn, tables, poles, walls and water.
import ../drawing/camera { Camera }
import ../drawing/paths
import ../drawing/water
import ../pitch
import ../rules/furniture { Table }
import ../rules/hem
import ../rules/lawn { Point, Spot }
import ../rules/survey { Survey }
import ../rules/terrain

const table_height = 75.0

// Where something is drawn if it's this far above the grass.
pub fn above(camera: Camera, point: Point, height: F64) -> Point {
  camera.see(point, pitch.plan.slope.ground_at(point) + height)
}

fn ring_above(camera: Camera, points: [Point], height: F64) -> Text {
  paths.ring(points.map(point => above(camera, point, height)))
}

fn upright(camera: Camera, spot: Spot, height: F64) -> Text {
  paths.line([above(camera, spot.point(), height), above(camera, spot.point(), 0.0)])
}

pub view Ground(camera: Camera) {
  (right, front) = (F64(lawn.width), F64(lawn.depth))
  corners = [Point {}, Point { x: right }, Point { x: right, y: front }, Point { y: front }]
  shadow = hem.outline(pitch.plan.rig).map(knot => knot.spot.point())

  <path class="soil" d={ring_above(camera, corners, -25.0)}/>
  <path class="grass" d={ring_above(camera, corners, 0.0)}/>
  <path class="shadow" d={ring_above(camera, shadow, 0.0)}/>
}

pub view Tables(camera: Camera) {
  live order = List
    .filled_by(pitch.plan.tables.size, i => i)
    .sorted_by(i => camera.nearness(pitch.plan.tables[i].spot.point()).to_int_clamped())

  for i in @order {
    table = pitch.plan.tables.get(i) else continue
    is_flagged = pitch.verdict?.threats.get(i)?.is_flagged() else false
    border = border_of(table)
    <g class="furniture" class.flagged={is_flagged}>
      <path class="skirt" d={skirt(camera, border)}/>
      <path class="top" d={ring_above(camera, border, table_height)}/>
    </g>
  }
}

fn border_of(table: Table) -> List<Point> {
  (x, y) = (F64(table.half_width()), F64(table.half_depth()))
  offsets: List<Point> = if table.kind.is_round {
    List
      .filled_by(20, i => (F64(i) * 18.0).to_radians())
      .map(a => Point { x: x * a.cos(), y: y * a.sin() })
  } else {
    [Point { x: -x, y: -y }, Point { x, y: -y }, Point { x, y }, Point { x: -x, y }]
  }

  offsets.map(offset => table.spot.point() + offset)
}

// The sides of a tablecloth that face the viewer.
fn skirt(camera: Camera, border: [Point]) -> Text {
  var sides = List<List<Point>>()
  for i, start in border {
    end = border[(i + 1) % border.size]
    (a, b) = (above(camera, start, 0.0), above(camera, end, 0.0))
    if a.x < b.x { continue }
    sides.push([a, b, above(camera, end, table_height), above(camera, start, table_height)])
  }

  paths.rings(sides)
}

pub view Poles(camera: Camera) {
  for i, tie in pitch.plan.rig.ties key i {
    away = tie.spot.point() - pitch.plan.rig.middle()
    peg = tie.spot.point() + away * (0.4 * F64(tie.height) / max(away.length(), 1.0))
    top = above(camera, tie.spot.point(), F64(tie.height))
    <path class="rope" d={paths.line([top, above(camera, peg, 0.0)])}/>
    <path class="edge-pole" d={upright(camera, tie.spot, F64(tie.height))}/>
  }
  for i, pole in pitch.plan.rig.poles key i {
    <path class="king-pole" d={upright(camera, pole.spot, F64(pole.height))}/>
  }
}

// The walls on one half of the tent. Each has seams, so that it needs no color to be seen.
pub view Walls(camera: Camera, is_near: Bool) {
  for i, wall in hung_walls() key i {
    if (camera.nearness(wall[wall.size / 2].spot.point()) > 0.0) != is_near { continue }
    <g class="wall">
      <path class="wall-cloth" d={outline_of(camera, wall)}/>
      <path class="seams" d={seams_of(camera, wall)}/>
    </g>
  }
}

// The fabric can hide a whole wall, so these are drawn over it.
pub view WallOutlines(camera: Camera) {
  for i, wall in hung_walls() key i {
    <path class="wall-outline" d={outline_of(camera, wall)}/>
  }
}

// A wall hangs to the grass from each knot along its edge.
data Hook { spot: Spot, height: F64 }

fn hung_walls() -> List<List<Hook>> {
  if pitch.plan.walls.is_empty() { return [] }
  knots = hem.outline(pitch.plan.rig)
  pitch.plan.walls.map(edge => hem.along_edge(knots, edge).map(at => hook_at(knots[at], at)))
}

// While the hem is tangled there's no fabric, so a wall's top runs straight between its tie-downs.
fn hook_at(knot: hem.Knot, index: Size) -> Hook {
  if pitch.canopy is :pitched(fabric) {
    return Hook { spot: knot.spot, height: fabric.heights[fabric.mesh.knot_node(index)] }
  }

  rig = pitch.plan.rig
  (start, end) = (F64(rig.ties[knot.edge].height), F64(rig.ties[rig.tie_after(knot.edge)].height))
  Hook { spot: knot.spot, height: start + knot.along * (end - start) }
}

fn outline_of(camera: Camera, wall: [Hook]) -> Text {
  top = wall.map(hook => above(camera, hook.spot.point(), hook.height))
  paths.ring(top + wall.reversed().map(hook => above(camera, hook.spot.point(), 0.0)))
}

fn seams_of(camera: Camera, wall: [Hook]) -> Text {
  wall.chunks(3).map(hooks => upright(camera, hooks[0].spot, hooks[0].height)).join("")
}

pub view FallingWater(camera: Camera, survey: Survey) {
  for i, drip in survey.drips key i {
    height = survey.fabric.heights[survey.fabric.mesh.knot_nearest(drip.spot.point())]
    <path
      class="falling"
      d={upright(camera, drip.spot, height)}
      stroke-width={water.radius_of(drip) / 4.0}
      style.animation-delay="{-(i * 137 % 500)}ms"
    />
  }
}

pub view WaterOnTop(camera: Camera, survey: Survey) {
  live courses = water.sample_courses(survey).map(course => {
    water.smoothed(course.map(node => {
      camera.see(
        survey.fabric.mesh.point_of(node),
        terrain.to_cm(survey.drainage.places[node].height),
      )
    }))
  })

  for i, puddle in survey.puddles key i {
    shores = water.shore_of(puddle, survey).map(shore => {
      shore.map(point => camera.see(survey.fabric.mesh.kept_inside(point), puddle.level))
    })
    <path class="pool" d={paths.rings(shores)}/>
  }
  <path class="running" d={paths.lines(@courses)}/>
}
