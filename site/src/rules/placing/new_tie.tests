import ../lawn { Spot }
import ../layouts { Layout }

test "a new tie-down is halfway along its edge, even on the last" {
  plan = Layout.sail.plan()
  expect longest_edge(plan) == 2
  expect with_tie(plan, 3).rig.ties[4] == Tie { spot: Spot { x: 525, y: 725 }, height: 260 }
}
