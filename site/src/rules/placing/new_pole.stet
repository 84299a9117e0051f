// Where a new pole goes and how tall it is, for "+ Pole" and for "Prop up a puddle".
import ../fabric { Fabric, most_sweeps }
import ../kit { PoleRow }
import ../lawn { Slope }
import ../loadout
import ../pieces
import ../plan { Plan }
import ../rig { Pole, Rig }
import ../survey { Survey }
import ./spots { first_under_fabric, is_free_for_pole, spots_by_distance }

// A new pole is tried at each of these heights above the fabric.
const lifts = [100.0, 150.0, 200.0, 250.0, 300.0]

// With no verdict, or no fabric over the spot, there's no height to go by. The fabric is then taken
// to be just high enough to stand under.
const assumed_headroom = 200.0

// This always adds a pole, which is the shortest of those that leave the least water. If the
// tent settles with none of them, it's the shortest of all.
pub fn with_pole(plan: Plan, survey: read Survey?) -> Plan {
  require plan.rig.poles.size < rig.most_poles

  poles = poles_to_try(plan, survey)
  pole = driest(plan, poles, (_, _) => true) else poles[0]
  Plan { ..plan, rig: plan.rig.with_added(pole) }
}

// The plan with one more pole, if one is found that helps. `survey` is of the plan as it is, and
// `rows` are the kit's.
pub fn with_prop(plan: Plan, survey: Survey, rows: [PoleRow]) -> Plan? {
  require plan.rig.poles.size < rig.most_poles

  // The tent then has no puddle, or holds less water in all.
  claim if result is some(next) {
    survey_when_settled(next.rig, next.slope) is some(after)
      and (after.puddles.is_empty() or after.liters() < survey.liters())
  }

  // The new pole reaches the fabric, and it's one that the kit can spare.
  claim if result is some(next) {
    next.rig.poles.last() is some(pole)
      and next.rig.poles == plan.rig.poles + [pole]
      and next.rig.ties == plan.rig.ties
      and survey_when_settled(next.rig, next.slope) is some(after)
      and after.fabric.contact_of(pole) == :holds_fabric
      and loadout.kit_allows(plan.rig, next.rig, rows)
  }

  spare = loadout.spare_poles(plan.rig, poles_to_try(plan, survey), rows)
  prop = try driest(plan, spare, (pole, after) => {
    after.fabric.contact_of(pole) == :holds_fabric
      and (after.puddles.is_empty() or after.liters() < survey.liters())
  })

  Plan { ..plan, rig: plan.rig.with_added(prop) }
}

// Settles the tent with each pole in turn. Of those that will do, it gives the first that leaves
// the least water.
fn driest(plan: Plan, poles: [Pole], will_do: fn(Pole, Survey) -> Bool) -> Pole? {
  claim if result is some(pole) {
    poles.has(pole)
      and survey_when_settled(plan.rig.with_added(pole), plan.slope) is some(after)
      and will_do(pole, after)
  }

  var best: Pole? = none, least = Int.max_value()
  for pole in poles {
    after = survey_when_settled(plan.rig.with_added(pole), plan.slope) else continue
    if will_do(pole, after) and whole_liters(after) < least {
      (best, least) = (pole, whole_liters(after))
    }
  }

  best
}

// They stand under the puddle that holds most, or else near the middle of the tent. The shortest
// is first.
fn poles_to_try(plan: Plan, survey: read Survey?) -> List<Pole> {
  wanted = survey?.puddles.max_by(puddle => puddle.liters)?.deepest else plan.rig.middle().snapped()
  free = spots_by_distance(wanted).filter(spot => is_free_for_pole(plan, spot))
  nearest =
    first_under_fabric(free, plan.rig, (mesh, spot) => mesh.cell_over(spot.point()) is not none)
  spot = nearest else wanted
  headroom = survey?.fabric.headroom_at(spot.point()) else assumed_headroom
  lifts[..].map(lift => {
    height = pieces.nearest_height(headroom + lift).clamp(rig.shortest_pole, rig.tallest_pole)
    Pole { spot, height }
  })
}

// A taller pole isn't worth a fraction of a liter.
fn whole_liters(survey: Survey) -> Int { survey.liters().ceil().to_int_clamped() }

fn survey_when_settled(pitched: Rig, slope: Slope) -> Survey? {
  claim if result is some(survey) { survey.fabric.rig == pitched and survey.slope == slope }

  var fabric = Fabric(pitched) catch _ { return none }
  fabric.relax(most_sweeps)
  Survey.of(fabric, slope)
}
