// A net of weighted nodes that pull on one another, and its relaxation toward rest. Nodes only
// move up and down.

// A node is at rest when it's within this many centimeters of where its forces balance.
pub const tolerance = 0.0005

// Each move overshoots by this factor, which settles a net in hundreds of sweeps and not thousands.
const overshoot = 1.9

// The shares of one node's pulls add up to 1.
pub data Pull { from: Size, share: F64 }

// A node hangs `droop` below the average of those that pull on it, but never below its `floor`,
// which is the grass or the top of a pole. One with no pulls stays on its floor.
pub data Node { pulls: List<Pull> = [], droop: F64 = 0.0, floor: F64 = 0.0 }

pub data Spring { to: Size, stiffness: F64 }

pub fn Node.hung_from(springs: [Spring], weight: F64, floor: F64) -> Node {
  total = springs.sum(spring => spring.stiffness)
  pulls = springs.map(spring => Pull { from: spring.to, share: spring.stiffness / total })
  Node { pulls, droop: weight / total, floor }
}

// Where this node would hang if it had no floor and the others held still.
pub fn Node.free_height(self, heights: [F64]) -> F64 {
  var height = -@droop
  for pull in @pulls { height += pull.share * heights[pull.from] }

  height
}

pub fn Node.is_at_rest(self, height: F64, heights: [F64]) -> Bool {
  // No height that has blown up to NaN can pass for a settled one.
  claim if result { not height.is_nan() }
  claim if result and @pulls.is_empty() and @droop == 0.0 and @floor >= 0.0 {
    (height - @floor).abs() <= 0.001
  }

  claim if result and 0.0 <= @floor <= 1000.0 { height >= @floor - 0.001 }

  rest = max(@free_height(heights), @floor)
  prove if height < @floor and rest >= @floor and 0.0 <= @floor <= 1000.0 {
    height - rest <= height - @floor
  }

  prove if height < -1.0 and 0.0 <= @floor <= 1000.0 { height - @floor <= -1.0 }
  (height - rest).abs() <= tolerance
}

pub fn is_settled(nodes: [Node], heights: [F64]) -> Bool {
  claim result == every i, node in nodes { node.is_at_rest(heights[i], heights) }
  require nodes.size == heights.size

  for i, node in nodes {
    if not node.is_at_rest(heights[i], heights) { return false }
  }

  true
}

// Moves each node in turn toward where it would rest.
pub fn sweep(nodes: [Node], edit heights: [F64]) {
  for i, node in nodes {
    moved = heights[i] + overshoot * (node.free_height(heights) - heights[i])
    heights[i] = max(moved, node.floor)
  }
}
