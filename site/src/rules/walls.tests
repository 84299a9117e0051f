import json
import ./layouts { Layout }
import ./lawn { Spot }
import ./pieces
import ./placing/new_tie

// "Drinks sail" has four edges. Each bit of `choice` puts a wall on one of them.
fn sail_with(choice: Int) -> Plan {
  var plan = Layout.sail.plan()
  for edge in 0..4 { plan = with_wall(plan, edge, (choice >> edge) % 2 == 1) }

  plan
}

// Where each wall starts and ends, which doesn't depend on how the tie-downs are lettered.
fn ends_of(plan: Plan) -> Set<(Spot, Spot)> {
  ties = plan.rig.ties
  Set.of(plan.walls.map(edge => (ties[edge].spot, ties[(edge + 1) % ties.size].spot)))
}

test "the order of hanging walls doesn't matter, and taking them down restores the plan" {
  plan = Layout.peaks.plan()
  both = with_wall(with_wall(plan, 7, true), 1, true)
  expect both.walls == [1, 7] and both == with_wall(with_wall(plan, 1, true), 7, true)
  expect with_wall(both, 1, true) == both
  expect with_wall(with_wall(both, 1, false), 7, false) == plan
}

test "a new tie-down splits a wall in two, and leaves the other walls where they were" {
  (before, edge) = (sail_with(each(0..16)), each(0..4))
  after = new_tie.with_tie(before, edge)
  (start, end) = (before.rig.ties[edge].spot, before.rig.ties[(edge + 1) % 4].spot)
  middle = after.rig.ties[edge + 1].spot

  var expected = ends_of(before)
  if expected.swap_remove((start, end)) {
    expected.add((start, middle))
    expected.add((middle, end))
  }

  expect ends_of(after) == expected
  expect pieces.without(after, :tie(edge + 1)) == before
}

test "removing a tie-down leaves a wall only if both its edges had one" {
  (before, gone) = (sail_with(each(0..16)), each(0..4))
  spots = before.rig.ties.map(tie => tie.spot)
  (start, middle, end) = (spots[(gone + 3) % 4], spots[gone], spots[(gone + 1) % 4])

  var expected = ends_of(before)
  had_first = expected.swap_remove((start, middle))
  had_second = expected.swap_remove((middle, end))
  if had_first and had_second { expected.add((start, end)) }

  expect ends_of(pieces.without(before, :tie(gone))) == expected
}

test "a saved plan with a wall on an edge that it doesn't have can't be read" {
  saved = json.encode(sail_with(8))
  expect json.try_decode<Plan>(saved) == sail_with(8)
  expect json.try_decode<Plan>(saved.replace(`"walls":[3]`, `"walls":[4]`)) is none
}

expect Layout.all.all(layout => layout.plan().walls.is_empty())
