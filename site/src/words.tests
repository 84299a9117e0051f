import ./rules/lawn { Slope }
import ./rules/samples { square_rig }

fn drip(outlet: Outlet, cells: Size, is_overflow: Bool = false) -> Drip {
  Drip { spot: Spot { x: 0, y: 0 }, part: :on_edge(0), outlet, cells, is_overflow }
}

test "a table with every kind of threat gets a sentence for each" {
  // The steady drips come from 160 cells, or 10 m², and the overflow isn't counted in their flow.
  drips = [
    drip(:near_tie(0), 16),
    drip(:mid_edge(3), 96),
    drip(:near_tie(0), 48),
    drip(:mid_edge(1), 800, is_overflow: true),
  ]
  found = Threats {
    drips: drips[..],
    puddles: [0, 2],
    cover: :uncovered,
    headroom: 179.9,
    is_low: true,
    poles: [0, 2],
  }

  expect threats(found, Plan { rig: square_rig() }) == [
    "Not fully under the canopy.",
    "Splashed from edge D–A and tie-down A, 80 L an hour.",
    "Splashed from edge B–C once a puddle overflows.",
    "Under puddle 1.",
    "Under puddle 3.",
    "Only 1.7 m of headroom.",
    "Pole 1 stands in it.",
    "Pole 3 stands in it.",
  ]
}

test "the printout says what its verdict assumes" {
  plan = Plan { rig: square_rig() }
  warning = "This plan doesn't say whether the tent is safe in wind."
  expect conditions(plan)
    == "Fabric: firm. Lawn: level. Wind: breezy, which carries water 0.75 m. {warning}"
  expect conditions(Plan { ..plan, slope: Slope { to_right: 3, to_front: 3 }, wind: :gusty })
    == "Fabric: firm. Lawn: falls 3% to right and 3% to bottom. Wind: gusty, which carries water 1.50 m. {warning}"
  expect conditions(Plan { ..plan, slope: Slope { to_front: -2 } })
    .contains("Lawn: falls 2% to top.")
}
