import random
import ./furniture { Kind, Table }
import ./lawn { Spot }
import ./layouts { Layout }
import ./plan { Wind }
import ./rig { Rig }
import ./samples { pole, settled, square_rig, tie, with_table_at }

// Nearly all the rain on this one pours off at (500, 200).
fn staked_rig() -> Rig { Rig { ties: [tie(500, 200, 0)] + square_rig().ties[1..] } }

fn threats_at(rig: Rig, x: Int, y: Int, wind: Wind = :still) -> Threats {
  tables = [Table { name: "Cake", kind: :cake, spot: Spot { x, y } }]
  verdict = judge(settled(rig), Plan { rig, tables, wind }) else panic("it has settled")
  verdict.threats[0]
}

test "there's no verdict on a fabric that's still moving, or on one for other rigging" {
  plan = Plan { rig: square_rig([pole(1000, 700, 400)]) }
  expect judge(Fabric(plan.rig), plan) is none
  expect judge(settled(square_rig([pole(1000, 700, 405)])), plan) is none
  expect judge(settled(plan.rig), plan) is not none
}

test "a table under the low corner gets the rain, and one in the middle stays dry" {
  wet = threats_at(staked_rig(), 500, 200)
  expect wet.is_flagged() and wet.drips.sum(drip => drip.cells) > 1000
  expect not threats_at(staked_rig(), 1100, 800).is_flagged()
}

test "wind carries a drip further" {
  // The table's edge is 70 cm from the corner.
  expect threats_at(staked_rig(), 375, 200, wind: :still).drips.is_empty()
  expect not threats_at(staked_rig(), 375, 200, wind: :breezy).drips.is_empty()
}

test "a table under a puddle is flagged, though nothing drips on it" {
  threats = threats_at(square_rig(), 1000, 700)
  expect threats.is_flagged() and threats.puddles == [0] and threats.drips.is_empty()
}

test "a table is flagged where a puddle will overflow" {
  verdict = judge(settled(square_rig()), Plan { rig: square_rig() }) else panic("it has settled")
  spot = verdict.survey.puddles[0].overflow.spot
  expect threats_at(square_rig(), spot.x, spot.y).drips.any(drip => drip.is_overflow)
}

test "a table that's outside, across the hem or close to it is flagged" {
  // The hem is at x = 1440 here, and the table's radius is 55.
  covers = [1900, 1400, 1365, 1350].map(x => threats_at(staked_rig(), x, 700))
  expect covers.map(it => it.cover) == [threats.Cover.uncovered, :uncovered, :near_hem, :covered]
  expect covers.map(it => it.is_flagged()) == [true, true, true, false]
  expect covers[0].headroom is none and not covers[0].is_low
}

test "low headroom is noted, but doesn't flag a dry table" {
  low = threats_at(staked_rig(), 1100, 800)
  expect low.is_low and not low.is_flagged()
  expect not threats_at(square_rig([pole(1000, 700, 400)]), 1100, 800).is_low
}

test "every kind of table is flagged under every drip point" {
  rig = square_rig([pole(900, 600, 450)])
  fabric = settled(rig)
  (kind, is_turned) = (each(Kind.all), each(false, true))
  drips = (judge(fabric, Plan { rig }) else panic("it has settled")).survey.drips
  expect drips.size > 40
  for some_drips in drips.chunks(plan.most_tables) {
    tables = some_drips.map(drip => Table { name: "Wet", kind, spot: drip.spot, is_turned })
    verdict = judge(fabric, Plan { rig, tables }) else panic("it has settled")
    for i, drip in some_drips { expect verdict.threats[i].drips.has(drip) }
  }
}

test "any rigging is either refused as tangled, or settles and gets a verdict" (
  corners: [rig.Tie; 4],
  poles: [rig.Pole; 2],
  tension: rig.Tension,
  slope: lawn.Slope,
  table_spot: Spot,
) {
  set_time_limit(2m)
  pitched = Rig { ties: corners[..each(3, 4)], poles: poles[..], tension }
  _ = Fabric(pitched) catch _ { return }
  tables = [Table { name: "Buffet", kind: :buffet, spot: table_spot }]
  expect judge(settled(pitched), Plan { rig: pitched, tables, slope }) is not none
}

test "there's room to stand where the fabric is at the standing height or above" {
  // Only the four cells on the pole are that high. The tie-downs are too, but they aren't cells.
  rig = square_rig([pole(1000, 700, 200)])
  verdict = judge(settled(rig), Plan { rig }) else panic("it has settled")
  expect [0, 200, 201].map(height => verdict.standing_cells(height)) == [1360, 4, 0]
}

test "a table that's within half a square of the hem isn't fully covered" {
  // The hem is at x = 1440 here, and the table's radius is 55.
  expect threats_at(staked_rig(), 1372, 700).cover == :uncovered
  expect threats_at(staked_rig(), 1371, 700).cover == :near_hem
}

// The most tie-downs and poles, on a star that can fill the lawn and have deep notches.
fn star_rig(edit dice: random.Rng) -> Rig {
  highest = [0, 30, 400][dice.below(3)]
  ties = List.filled_by(rig.most_ties, i => {
    angle = (F64(i) * 22.5).to_radians()
    reach = 0.3 + 0.7 * dice.float()
    point = lawn.Point {
      x: 1100.0 + 1100.0 * reach * angle.cos(),
      y: 750.0 + 750.0 * reach * angle.sin(),
    }

    rig.Tie { spot: point.nearest_spot(), height: dice.below(highest + 1) }
  })

  poles = List.filled_by(dice.below(rig.most_poles + 1), _ => {
    pole(dice.below(2201), dice.below(1501), 150 + dice.below(451))
  })

  Rig { ties, poles, tension: rig.Tension.all[dice.below(3)] }
}

test "a ragged canopy, even one that lies on the grass, settles and accounts for all its rain" (
  seed: u64,
  slope: lawn.Slope,
) {
  set_time_limit(2m)
  var dice = random.new(seed)
  pitched = star_rig(edit dice)
  _ = Fabric(pitched) catch _ { return }
  survey =
    (judge(settled(pitched), Plan { rig: pitched, slope }) else panic("it has settled")).survey
  expect survey.drips.sum(drip => drip.cells) == survey.fabric.mesh.cells.size
  expect survey.puddles.all(puddle => puddle.overflow.cells > 0 and puddle.liters >= 0.0)
  expect survey.fabric.sweeps < fabric.most_sweeps / 2
}

test "the outcome is the worst that's wrong, and the kit only decides it if nothing else does" {
  (drained, pooled) = (Layout.peaks.plan(), Layout.garden.plan())
  dry_in_garden = Plan { ..pooled, tables: pooled.tables[1..5] }
  (plan, with_kit, without_kit) = each(
    (drained, Outcome.ready, Outcome.beyond_kit),
    (dry_in_garden, Outcome.puddle, Outcome.puddle),
    (with_table_at(drained, "Cake", 1675, 750), Outcome.no_room, Outcome.no_room),
    (
      with_table_at(dry_in_garden, "Bar", 775, 775),
      Outcome.no_room_and_puddle,
      Outcome.no_room_and_puddle,
    ),
    (with_table_at(pooled, "Bar", 775, 775), Outcome.threatened, Outcome.threatened),
  )
  verdict = judge(settled(plan.rig), plan) else panic("it has settled")
  expect outcome_of(verdict, true) == with_kit and outcome_of(verdict, false) == without_kit
}
