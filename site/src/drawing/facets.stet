// The fabric as small flat pieces, to be painted from the far side to the near.
import ../rules/fabric { Fabric }
import ../rules/lawn { Point }
import ../rules/mesh { Mesh }
import ./camera { Camera }
import ./relief

// Its corners are four nodes of the mesh.
pub data Facet { corners: [Size; 4], light: F64 }

// There's a facet between each four neighboring squares, if any of them is a cell. A knot stands in
// for a square that's outside the hem.
pub fn facets_of(fabric: Fabric, levels: [F64]) -> List<Facet> {
  lights = relief.light_on(fabric, levels)
  var facets = List<Facet>()
  for row in -1..lawn.rows {
    for column in -1..lawn.columns {
      squares = [(column, row), (column + 1, row), (column + 1, row + 1), (column, row + 1)]
      cells = squares.filter_map(((x, y)) => fabric.mesh.cell_at(x, y))
      if cells.is_empty() { continue }
      nodes = squares.map(((x, y)) => node_for(fabric.mesh, x, y))
      light = cells.sum(cell => lights[cell]) / F64(cells.size)
      facets.push(Facet { corners: [nodes[0], nodes[1], nodes[2], nodes[3]], light })
    }
  }

  facets
}

fn node_for(mesh: Mesh, column: Int, row: Int) -> Size {
  mesh.cell_at(column, row) else mesh.knot_nearest(lawn.square_center(column, row))
}

pub fn far_to_near(facets: [Facet], mesh: Mesh, camera: Camera) -> List<Facet> {
  facets.sorted_by(
    facet => camera.nearness(mesh.point_of(facet.corners[0])).to_int_clamped(-9999, 9999)
  )
}
