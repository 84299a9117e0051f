// The forces on each node of a mesh. The fabric is taken to have the same tension everywhere and in
// every direction, and a spring's stiffness is measured in that tension. The hem is a rope that the
// fabric pulls on, and a rope that's curved by such a pull has that tension times its radius.
import ./hem { Knot }
import ./lawn { Point }
import ./mesh { Cell, Mesh }
import ./net { Node, Spring }
import ./rig { Pole, PoleHeight, Rig }

const square = F64(lawn.square_size)

// A cell that's almost on the hem would otherwise get a spring with no limit to its stiffness.
const smallest_gap = 2.5

pub fn nodes_of(rig: Rig, mesh: Mesh) -> List<Node> {
  claim are_tied_to(rig, mesh, result)
  claim every pole in rig.poles { rests_on(pole, mesh, result) }

  var nodes = nodes_without_poles(rig, mesh)
  for pole in rig.poles { prop_up(edit nodes, cells_on(pole, mesh), pole.height) }

  nodes
}

fn nodes_without_poles(rig: Rig, mesh: Mesh) -> List<Node> {
  claim are_tied_to(rig, mesh, result)

  springs = springs_of(mesh)
  cell_weight = rig.tension.sag / 100.0 * square * square
  var nodes = List<Node>()
  for node in 0..mesh.cells.size { nodes.push(Node.hung_from(springs[node], cell_weight, 0.0)) }

  for at, knot in mesh.knots {
    invariant nodes.size == mesh.cells.size + at and are_above_ground(nodes)

    if knot.is_tied() {
      nodes.push(Node { floor: F64(rig.ties[knot.edge].height) })
    } else {
      nodes.push(Node.hung_from(springs[nodes.size], 0.0, 0.0))
    }
  }

  nodes
}

fn prop_up(edit nodes: [Node], cells: [Size], height: PoleHeight) {
  proved require are_above_ground(nodes)
  claim every cell in cells { cell < nodes.size and nodes[cell].floor >= F64(height) }
  claim raises_only(cells, old nodes, nodes)

  for cell in cells { nodes[cell].floor = max(nodes[cell].floor, F64(height)) }
}

// A pole's cap is two squares wide, so it holds up the four cells round it.
pub fn cells_on(pole: Pole, mesh: Mesh) -> List<Size> {
  claim every cell in result { cell < mesh.cells.size }

  half = square / 2.0
  corners = [(-half, -half), (half, -half), (-half, half), (half, half)]
  corners.filter_map(((x, y)) => mesh.cell_over(pole.spot.point() + Point { x, y }))
}

fn springs_of(mesh: Mesh) -> List<List<Spring>> {
  var springs = List.filled(mesh.node_count(), List<Spring>())
  for node, cell in mesh.cells {
    for side in mesh.sides_of(cell) {
      match side {
        :cell(other) => springs[node].push(Spring { to: other, stiffness: 1.0 })
        :hem(from, to, along, gap) => {
          stiffness = square / max(gap, smallest_gap)
          join(edit springs, node, from, stiffness * (1.0 - along))
          join(edit springs, node, to, stiffness * along)
        }
      }
    }
  }

  for i, knot in mesh.knots {
    join(edit springs, mesh.knot_node(i), mesh.knot_node(i + 1), knot.radius / knot.spacing)
  }

  springs
}

fn join(edit springs: List<List<Spring>>, a: Size, b: Size, stiffness: F64) {
  springs[a].push(Spring { to: b, stiffness })
  springs[b].push(Spring { to: a, stiffness })
}

// There's a node for each cell and knot, and a tied knot's is fixed at its tie-down's height.
pub spec fn are_tied_to(rig: Rig, mesh: Mesh, nodes: [Node]) -> Bool {
  nodes.size == mesh.node_count()
    and are_above_ground(nodes)
    and every i, knot in mesh.knots { is_fixed_if_tied(rig, knot, nodes[mesh.cells.size + i]) }
}

spec fn is_fixed_if_tied(rig: Rig, knot: Knot, node: Node) -> Bool {
  if knot.is_tied() {
    knot.edge < rig.ties.size
      and node.pulls.is_empty()
      and node.droop == 0.0
      and node.floor == F64(rig.ties[knot.edge].height)
  }
}

spec fn are_above_ground(nodes: [Node]) -> Bool {
  every node in nodes { 0.0 <= node.floor <= F64(rig.tallest_pole) }
}

// No cell on the pole's cap can sink below its top.
pub spec fn rests_on(pole: Pole, mesh: Mesh, nodes: [Node]) -> Bool {
  every cell in cells_on(pole, mesh) { cell < nodes.size and nodes[cell].floor >= F64(pole.height) }
}

spec fn raises_only(cells: [Size], before: [Node], after: [Node]) -> Bool {
  before.size == after.size and are_above_ground(after) and every i, node in before {
    after[i].floor >= node.floor and (cells.has(i) or identical(after[i], node))
  }
}
