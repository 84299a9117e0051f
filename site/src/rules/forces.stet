// The forces on each node of a mesh. The fabric is taken to have the same tension everywhere and in
// every direction, and a spring's stiffness is measured in that tension. The hem is a rope that the
// fabric pulls on, and a rope that's curved by such a pull has that tension times its radius.
import ./lawn { Point }
import ./mesh { Cell, Mesh }
import ./net { Node, Spring }
import ./rig { Pole, Rig }

const square = F64(lawn.square_size)

// A cell that's almost on the hem would otherwise get a spring with no limit to its stiffness.
const smallest_gap = 2.5

pub fn nodes_of(rig: Rig, mesh: Mesh) -> List<Node> {
  claim result.size == mesh.node_count()

  springs = springs_of(mesh)
  cell_weight = rig.tension.sag / 100.0 * square * square
  var nodes = List<Node>()
  for node in 0..mesh.cells.size { nodes.push(Node.hung_from(springs[node], cell_weight, 0.0)) }

  for knot in mesh.knots {
    if knot.is_tied() {
      nodes.push(Node { floor: F64(rig.ties[knot.span].height) })
    } else {
      nodes.push(Node.hung_from(springs[nodes.size], 0.0, 0.0))
    }
  }

  for pole in rig.poles {
    for cell in cells_on(pole, mesh) {
      nodes[cell].floor = max(nodes[cell].floor, F64(pole.height))
    }
  }

  nodes
}

// A pole's cap is two squares wide, so it holds up the four cells round it.
pub fn cells_on(pole: Pole, mesh: Mesh) -> List<Size> {
  half = square / 2.0
  corners = [(-half, -half), (half, -half), (-half, half), (half, half)]
  corners.filter_map(((x, y)) => mesh.cell_over(pole.spot.point() + Point { x, y }))
}

fn springs_of(mesh: Mesh) -> List<List<Spring>> {
  var springs = List.filled(mesh.node_count(), List<Spring>())
  for node, cell in mesh.cells {
    for side in mesh.sides_of(cell) {
      match side {
        :cell(other) => springs[node].push(Spring { to: other, stiffness: 1.0 })
        :hem(from, to, along, gap) => {
          stiffness = square / max(gap, smallest_gap)
          join(edit springs, node, from, stiffness * (1.0 - along))
          join(edit springs, node, to, stiffness * along)
        }
      }
    }
  }

  for i, knot in mesh.knots {
    join(edit springs, mesh.knot_node(i), mesh.knot_node(i + 1), knot.radius / knot.spacing)
  }

  springs
}

fn join(edit springs: List<List<Spring>>, a: Size, b: Size, stiffness: F64) {
  springs[a].push(Spring { to: b, stiffness })
  springs[b].push(Spring { to: a, stiffness })
}
