// The fabric on one rig, as it relaxes into its shape.
import ./forces
import ./hem
import ./lawn { Point }
import ./mesh { Mesh }
import ./net { Node }
import ./rig { Pole, Rig }

// A mesh that's still moving after this many sweeps is given up on.
pub const most_sweeps = 5000

// `heights` has each node's height above the grass. The large parts that never change are frozen,
// so that a copy is cheap.
pub type Fabric {
  pub readonly rig: Rig,
  pub readonly mesh: Frozen<Mesh>,
  pub readonly nodes: Frozen<List<Node>>,
  pub readonly heights: List<F64>,
  pub readonly sweeps: Int,
}
  claim @heights.size == @nodes.size == @mesh.node_count()
  // The mesh is the one that's cut for this rig, and the nodes have this rig's forces.
  claim Mesh(@rig) returns cut and identical(@mesh.value, cut)
  claim identical(@nodes.value, forces.nodes_of(@rig, @mesh))
  // Whatever those two do, the fabric is tied to each tie-down and lies over each pole.
  claim hem.is_tied_to(@rig, @mesh.knots) and forces.are_tied_to(@rig, @mesh, @nodes)
  claim every pole in @rig.poles { forces.rests_on(pole, @mesh, @nodes) }

// The fabric always starts level, so that a rig gets the same answer however it was arrived at.
// Fails with a Tangle if no fabric fits the tie-downs.
pub fn Fabric.new(rig: Rig) -> Fabric {
  claim if succeeds { result.rig == rig }

  mesh = Mesh(rig)
  nodes = forces.nodes_of(rig, mesh)
  level = F64(rig.ties.sum(tie => tie.height)) / F64(rig.ties.size)
  heights =
    nodes.map(node => if node.pulls.is_empty() { node.floor } else { max(level, node.floor) })
  Fabric { rig, mesh: Frozen.of(mesh), nodes: Frozen.of(nodes), heights, sweeps: 0 }
}

pub fn Fabric.is_settled(self) -> Bool {
  claim result == every i, node in @nodes.value { node.is_at_rest(@heights[i], @heights) }
  claim if result { meets_its_rigging(self) }

  is_at_rest = net.is_settled(@nodes, @heights)

  // This step makes the proof much quicker.
  prove if is_at_rest {
    every i, node in @nodes.value { @heights[i] >= node.floor - 0.001 >= -0.001 }
  }

  is_at_rest
}

// To within 0.01 mm, the fabric is at each tie-down's height, and neither a pole nor the grass
// comes through it.
spec fn meets_its_rigging(fabric: Fabric) -> Bool {
  (every i, knot in fabric.mesh.knots {
    if knot.is_tied() {
      (fabric.heights[fabric.mesh.cells.size + i] - F64(fabric.rig.ties[knot.edge].height)).abs()
        <= 0.001
    }
  })
    and (every pole in fabric.rig.poles {
      every cell in forces.cells_on(pole, fabric.mesh) {
        fabric.heights[cell] >= F64(pole.height) - 0.001
      }
    })
    and every height in fabric.heights { height >= -0.001 }
}

pub fn Fabric.is_relaxing(self) -> Bool { @sweeps < most_sweeps and not @is_settled() }

// Makes up to this many more sweeps, and stops as soon as the fabric has settled.
pub fn Fabric.relax(edit self, sweeps: Int) {
  claim @rig == old @rig

  for _ in 0..sweeps {
    if not @is_relaxing() { return }
    net.sweep(@nodes, edit @heights)
    @sweeps += 1
  }
}

// The fabric's height above the grass at a point, if it covers that.
pub fn Fabric.headroom_at(self, point: Point) -> F64? { @heights[try @mesh.cell_over(point)] }

pub type Contact = holds_fabric | too_short | outside

pub fn Fabric.contact_of(self, pole: Pole) -> Contact {
  cells = forces.cells_on(pole, @mesh)
  if cells.is_empty() { return :outside }
  is_touching = cells.any(cell => @heights[cell] <= F64(pole.height) + net.tolerance)
  if is_touching { :holds_fabric } else { :too_short }
}
