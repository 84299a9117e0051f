// A rope of eleven nodes whose ends are held at 100, with a prop of the given height in its middle.
fn rope(prop: F64) -> List<Node> {
  List.filled_by(11, i => {
    if i == 0 or i == 10 { return Node { floor: 100.0 } }
    springs = [Spring { to: i - 1, stiffness: 2.0 }, Spring { to: i + 1, stiffness: 2.0 }]
    Node.hung_from(springs, 4.0, if i == 5 { prop } else { 0.0 })
  })
}

fn at_rest(nodes: [Node]) -> List<Int> {
  var heights = List.filled(nodes.size, 0.0)
  while not is_settled(nodes, heights) { sweep(nodes, edit heights) }

  heights.map(height => height.round().to_int_clamped())
}

test "a rope hangs in a parabola" {
  expect at_rest(rope(0.0)) == [100, 91, 84, 79, 76, 75, 76, 79, 84, 91, 100]
}

test "a prop lifts the rope, but one that's too short doesn't pull it down" {
  expect at_rest(rope(150.0)) == [100, 106, 114, 124, 136, 150, 136, 124, 114, 106, 100]
  expect at_rest(rope(60.0)) == at_rest(rope(0.0))
}

test "one node that's a millimeter out of place unsettles the net" {
  var heights = List.filled_by(11, i => F64(100 - i * (10 - i)))
  expect is_settled(rope(0.0), heights)
  heights[each(0..11)] += each(0.1, -0.1, F64.nan())
  expect not is_settled(rope(0.0), heights)
}

test "a node is at rest within 0.005 mm of where it would hang, and no further" {
  (node, sign) = (Node { pulls: [Pull { from: 0, share: 1.0 }], droop: 2.0 }, each(1.0, -1.0))
  expect node.is_at_rest(98.0 + sign * 0.00049, [100.0])
  expect not node.is_at_rest(98.0 + sign * 0.00051, [100.0])
}
