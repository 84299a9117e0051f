import random
import ../rules/lawn { Slope }
import ../rules/rig { Rig, Tension }
import ../rules/samples { pole, settled, tie }
import ../rules/survey { Survey }
import ./catchments
import ./water

// The tie-downs go round the lawn's middle at any distance, which makes spikes and deep notches.
fn ragged_rig(seed: u64) -> Rig {
  var dice = random.new(seed)
  count = 3 + dice.below(14)
  var ties = List<rig.Tie>()
  for i in 0..count {
    (angle, reach) = (6.283 * F64(i) / F64(count), 400.0 + 1000.0 * dice.float())
    spot = Point { x: 1100.0 + reach * angle.cos(), y: 750.0 + reach * angle.sin() }.snapped()
    ties.push(tie(spot.x, spot.y, 100 * dice.below(5)))
  }

  var poles = List<rig.Pole>()
  for _ in 0..dice.below(4) {
    poles.push(pole(25 * dice.below(89), 25 * dice.below(61), 450))
  }

  Rig { ties, poles, tension: Tension.all[dice.below(3)] }
}

test "ragged canopies settle, and every cell of them is drawn" {
  set_time_limit(2m)
  var drawn = 0
  for seed in 0..120 {
    ragged = ragged_rig(u64(seed))
    _ = Fabric(ragged) catch _ { continue }
    fabric = settled(ragged)
    slope = Slope { to_right: seed % 3 }
    survey = Survey.of(fabric, slope) else panic("it has settled")
    corners = Set.of(facets_of(fabric, fabric.heights).flat_map(facet => facet.corners[..]))
    expect corners.size > fabric.mesh.cells.size
    for cell in 0..fabric.mesh.cells.size { expect corners.has(cell) }

    expect catchments.patches_of(survey).sum(patch => patch.cells) == fabric.mesh.cells.size
    expect survey.puddles.all(puddle => not water.shore_of(puddle, survey).is_empty())
    expect not relief.highlights(fabric, slope)[0].path.is_empty()
    drawn += 1
  }

  expect drawn >= 30
}
