// Where all the rain on a settled canopy goes.
import ./drainage { Drainage }
import ./fabric { Fabric }
import ./fates { Fate, Outlet }
import ./flood { Pool }
import ./hem { Knot, Part }
import ./lawn { Slope, Spot }
import ./mesh { Mesh }
import ./rig { Rig }
import ./terrain

// Water that leaves the hem this close to a tie-down is said to leave there.
const tie_reach = 125.0

// Water falls to the lawn here from this many cells, either at once or when their puddle is full.
// Walls go by its `part`, and the lists and a table's reasons name its `outlet`.
pub data Drip { spot: Spot, part: Part, outlet: Outlet, cells: Size, is_overflow: Bool }

// A hollow when it's full. `nodes` are the cells under water, and `level` is the water's height
// above the middle of the lawn.
pub data Puddle {
  nodes: List<Size>,
  deepest: Spot,
  level: F64,
  depth: F64,
  liters: F64,
  overflow: Drip,
}

// `fates` has one for each cell.
pub type Survey {
  pub readonly fabric: Fabric,
  pub readonly slope: Slope,
  pub readonly drainage: Drainage,
  pub readonly fates: List<Fate>,
  pub readonly counts: Map<Fate, Size>,
  pub readonly puddles: List<Puddle>,
  pub readonly drips: List<Drip>,
}
  claim @fabric.is_settled()
  claim terrain.is_ground_of(@drainage.places, @fabric, @slope)
  claim @fates.size == @fabric.mesh.cells.size <= @drainage.ends.size
  claim fates.are_counts_of(@counts, @fates)
  // A cell whose water reaches the hem drains to the outlet there. Any other drains to the puddle
  // that covers the place where its water stops.
  claim every cell, fate in @fates {
    end = @drainage.ends[cell]
    match fate {
      :outlet(outlet) => is_outlet_of(@fabric, end, outlet)
      :puddle(index) =>
        end < @fates.size and index < @puddles.size and @puddles[index].nodes.has(end)
    }
  }
  // No two puddles share a cell.
  claim every later, puddle in @puddles {
    every earlier in 0..later {
      every node in puddle.nodes { not @puddles[earlier].nodes.has(node) }
    }
  }
  // There's a drip wherever a cell's water leaves the hem, and wherever a puddle overflows.
  claim every end in @drainage.ends[..@fates.size] {
    end < @fates.size or any drip in @drips { is_drip_from(@fabric.mesh, end, drip) }
  }
  claim every puddle in @puddles { @drips.has(puddle.overflow) }
  // Each drip is at a knot, and knows which part of the hem that is.
  claim every drip in @drips {
    any knot in @fabric.mesh.knots { drip.spot == knot.spot and drip.part == knot.part() }
  }
  // There's no other drip, and each counts the cells that feed it.
  claim every drip in @drips {
    if drip.is_overflow {
      any puddle in @puddles { puddle.overflow == drip }
    } else {
      is_fed_by(@drainage.ends[..@fates.size], @fabric, drip)
    }
  }
  claim every index, puddle in @puddles {
    puddle.overflow.is_overflow
      and puddle.overflow.cells == @fates.count(fate => fate == :puddle(index))
  }
  // A puddle covers only cells, and never the hem.
  claim every puddle in @puddles {
    every node in puddle.nodes { node < @fates.size }
  }

spec fn is_fed_by(ends: [Size], fabric: Fabric, drip: Drip) -> Bool {
  not drip.is_overflow and any node in ends {
    is_drip_from(fabric.mesh, node, drip)
      and is_outlet_of(fabric, node, drip.outlet)
      and drip.cells == ends.count(end => end == node)
  }
}

// The puddle is the pool, and overflows at the knot where that leaves the rim.
spec fn is_puddle_for(pool: Pool, fabric: Fabric, puddle: Puddle) -> Bool {
  puddle.nodes == pool.places
    and identical(puddle.level, terrain.to_cm(pool.level))
    and is_drip_from(fabric.mesh, pool.exit, puddle.overflow)
    and is_outlet_of(fabric, pool.exit, puddle.overflow.outlet)
}

spec fn has_puddles_for(pools: [Pool], survey: Survey) -> Bool {
  pools.size == survey.puddles.size
    and every i, pool in pools { is_puddle_for(pool, survey.fabric, survey.puddles[i]) }
}

spec fn is_outlet_of(fabric: Fabric, node: Int, outlet: Outlet) -> Bool {
  knot = node - fabric.mesh.cells.size
  0 <= knot < fabric.mesh.knots.size and outlet == outlet_of(fabric.rig, fabric.mesh.knots[knot])
}

pub spec fn is_drip_from(mesh: Mesh, node: Int, drip: Drip) -> Bool {
  knot = node - mesh.cells.size
  0 <= knot < mesh.knots.size
    and drip.spot == mesh.knots[knot].spot
    and drip.part == mesh.knots[knot].part()
}

pub fn Survey.of(fabric: Fabric, slope: Slope) -> Survey? {
  claim (result is not none) == fabric.is_settled()
  claim if result is some(survey) { identical(survey.fabric, fabric) and survey.slope == slope }
  claim if result is some(survey) { has_puddles_for(flood.pools_of(survey.drainage), survey) }

  if not fabric.is_settled() { return none }
  drainage = Drainage(terrain.places_of(fabric, slope))
  ends = drainage.ends[..fabric.mesh.cells.size]
  pools = flood.pools_of(drainage)
  cell_fates = fates_of(fabric, pools, ends)
  puddles = List.filled_by(pools.size, index => {
    cells = cell_fates.count(fate => fate == :puddle(index))
    puddle_of(fabric, drainage, pools[index], cells)
  })

  Survey {
    fabric,
    slope,
    drainage,
    counts: fates.tally(cell_fates),
    fates: cell_fates,
    drips: drips_of(fabric, ends) + puddles.map(puddle => puddle.overflow),
    puddles,
  }
}

// All the water that the canopy holds when its puddles are full.
pub fn Survey.liters(self) -> F64 { @puddles.sum(puddle => puddle.liters) }

fn fates_of(fabric: Fabric, pools: [Pool], ends: [Size]) -> List<Fate> {
  ends.map(end => {
    if end >= fabric.mesh.cells.size { return Fate.outlet(drip_at(fabric, end, 0).outlet) }
    :puddle(pools.find_where(pool => pool.places.has(end)) else panic("a hollow wasn't flooded"))
  })
}

fn drips_of(fabric: Fabric, ends: [Size]) -> List<Drip> {
  claim every end in ends {
    end < fabric.mesh.cells.size or any drip in result { is_drip_from(fabric.mesh, end, drip) }
  }

  claim every drip in result { is_fed_by(ends, fabric, drip) }

  var drips = List<Drip>()
  for node, cells in fates.tally(ends) {
    if node >= fabric.mesh.cells.size { drips.push(drip_at(fabric, node, cells)) }
  }

  drips
}

fn drip_at(fabric: Fabric, node: Size, cells: Size, is_overflow: Bool = false) -> Drip {
  knot = fabric.mesh.knots[node - fabric.mesh.cells.size]
  Drip {
    spot: knot.spot,
    part: knot.part(),
    outlet: outlet_of(fabric.rig, knot),
    cells,
    is_overflow,
  }
}

fn outlet_of(rig: Rig, knot: Knot) -> Outlet {
  nearer = if knot.along < 0.5 { knot.edge } else { rig.tie_after(knot.edge) }
  distance = (knot.spot.point() - rig.ties[nearer].spot.point()).length()
  if distance <= tie_reach { :near_tie(nearer) } else { :mid_edge(knot.edge) }
}

fn puddle_of(fabric: Fabric, drainage: Drainage, pool: Pool, cells: Size) -> Puddle {
  claim is_puddle_for(pool, fabric, result)
  claim result.overflow.is_overflow and result.overflow.cells == cells

  bottom = pool.places.min_by(at => drainage.places[at].height) else panic("a pool is empty")
  total_depth = terrain.to_cm(pool.places.sum(at => pool.level - drainage.places[at].height))
  Puddle {
    nodes: pool.places,
    deepest: fabric.mesh.point_of(bottom).nearest_spot(),
    level: terrain.to_cm(pool.level),
    depth: terrain.to_cm(pool.level - drainage.places[bottom].height),
    liters: total_depth * F64(lawn.square_size * lawn.square_size) / 1000.0,
    overflow: drip_at(fabric, pool.exit, cells, is_overflow: true),
  }
}
