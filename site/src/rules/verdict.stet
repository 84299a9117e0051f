// The one way to get an answer about a plan. Everything that the page says of rain, headroom or
// tables comes from here.
import ./fabric { Fabric }
import ./hem { Tangle }
import ./plan { Plan }
import ./survey { Survey }
import ./threats { Threats }
import ./furniture
import ./walls

// `threats` has an entry for each of the plan's tables, in the same order.
pub type Verdict { pub readonly survey: Survey, pub readonly threats: List<Threats> }

// Why there will be no verdict until the rigging is changed.
pub type Obstacle = tangled(Tangle) | never_settled

pub fn judge(fabric: Fabric, plan: Plan) -> Verdict? {
  // An unsettled mesh gets no verdict, and nor does one that settled on some other rigging.
  claim (result is not none) == (fabric.is_settled() and fabric.rig == plan.rig)
  claim if result is some(verdict) { identical(verdict.survey.fabric, fabric) }
  claim if result is some(verdict) { verdict.survey.slope == plan.slope }
  claim if result is some(verdict) {
    Survey.of(fabric, plan.slope) is some(survey) and identical(verdict.survey, survey)
  }

  claim if result is some(verdict) { judges_each_table(verdict, plan) }
  claim if result is some(verdict) { flags_every_wet_table(verdict, plan) }
  claim if result is some(verdict) {
    verdict.is_all_clear() == is_fit_to_use(plan, verdict.survey)
  }

  if fabric.rig != plan.rig { return none }
  survey = try Survey.of(fabric, plan.slope)
  Verdict { threats: plan.tables.map(table => threats.threats_to(table, survey, plan)), survey }
}

// A wall never changes the fabric, the puddles or where the rain goes, which are all in the survey.
pub proof fn walls_leave_the_rain_alone(fabric: Fabric, before: Plan, after: Plan) {
  require walls.differ_only_in_walls(before, after)

  claim if judge(fabric, before) returns was and judge(fabric, after) returns now {
    identical(was?.survey, now?.survey)
  }
}

// Each table gets its own threats and status, and is flagged just when it's threatened.
spec fn judges_each_table(verdict: Verdict, plan: Plan) -> Bool {
  verdict.threats.size == plan.tables.size and every i, table in plan.tables {
    threats.are_threats_to(verdict.threats[i], table, verdict.survey, plan)
      and verdict.threats[i].is_flagged() == threats.is_threatened(table, verdict.survey, plan)
      and threats.is_status_of(verdict.threats[i].status(), table, verdict.survey, plan)
  }
}

// A table is flagged if the rain from any cell, or the overflow from any puddle, leaves the hem
// straight above it.
spec fn flags_every_wet_table(verdict: Verdict, plan: Plan) -> Bool {
  mesh = verdict.survey.fabric.mesh
  verdict.threats.size == plan.tables.size and every i, table in plan.tables {
    verdict.threats[i].is_flagged()
      or ((every end in verdict.survey.drainage.ends[..mesh.cells.size] {
        knot = end - mesh.cells.size
        not (0 <= knot < mesh.knots.size and furniture.is_under(table, mesh.knots[knot].spot))
      })
        and every puddle in verdict.survey.puddles {
          not furniture.is_under(table, puddle.overflow.spot)
        })
  }
}

// There's no puddle, no table is threatened, and every table has room.
spec fn is_fit_to_use(plan: Plan, survey: Survey) -> Bool {
  survey.puddles.is_empty() and every table in plan.tables {
    not threats.is_threatened(table, survey, plan) and threats.has_room(table, survey.fabric, plan)
  }
}

// This leaves out the kit, which `outcome_of` adds.
pub fn Verdict.is_all_clear(self) -> Bool { @survey.puddles.is_empty() and @is_every_table_dry() }

pub fn Verdict.is_every_table_dry(self) -> Bool {
  @threats.all(threats => threats.status() == :dry)
}

// The worst that's wrong with a pitch, from best to worst. It decides the banner's color, its icon
// and its headline.
pub type Outcome = ready | beyond_kit | puddle | no_room | no_room_and_puddle | threatened

pub fn outcome_of(verdict: Verdict, can_kit_make_it: Bool) -> Outcome {
  // Only this makes the banner green.
  claim (result == :ready) == (verdict.is_all_clear() and can_kit_make_it)

  // Nothing else that's wrong can hide a threat.
  claim (result == :threatened) == any found in verdict.threats { found.is_flagged() }

  if verdict.is_all_clear() {
    return if can_kit_make_it { :ready } else { :beyond_kit }
  }

  if verdict.is_every_table_dry() { return :puddle }
  if verdict.threats.any(found => found.status() == :threatened) { return :threatened }
  if verdict.survey.puddles.is_empty() { :no_room } else { :no_room_and_puddle }
}

pub fn Verdict.standing_cells(self, standing_height: Int) -> Size {
  @survey.fabric.heights[..@survey.fates.size].count(height => height >= F64(standing_height))
}
