// Finding a better place for each table that's threatened or has no room.
import ../furniture { Table }
import ../lawn { Spot }
import ../pieces
import ../plan { Plan }
import ../survey { Survey }
import ../threats { cover_of, is_status_of, threats_to }
import ./spots { is_free_for_table, spots_by_distance }

// `stuck` has the index of each table that's still threatened, or still has no room.
pub data Rearranged { plan: Plan, stuck: List<Size> }

// The table at this index, as it would stand at its new spot.
data Move { index: Size, table: Table }

// Moves each table that isn't dry to its nearest dry spot, and turns it if that's the only way.
pub fn with_dry_spots(plan: Plan, survey: Survey) -> Rearranged {
  claim is_rearranged(plan, result.plan, result.stuck, survey)

  // No search would find a spot for a table that's stuck, in the plan that's left.
  claim every index in result.stuck {
    has_no_spot_as_it_lies(result.plan, index, survey)
      and has_no_spot_turned(result.plan, index, survey)
  }

  indexes = List.filled_by(plan.tables.size, index => Size(index))
  stuck = indexes.filter(index => not is_dry(plan.tables[index], survey, plan))
  var so_far = Rearranged { plan, stuck }
  loop {
    invariant is_rearranged(plan, so_far.plan, so_far.stuck, survey)

    // A move may free a spot for an earlier table, so this goes round the list until none can move.
    var queue = copy so_far.stuck
    while first_move(so_far.plan, queue, survey) is some(move) {
      invariant is_rearranged(plan, so_far.plan, so_far.stuck, survey)
      invariant every index: Size { queue.has(index) == so_far.stuck.has(index) }

      so_far.make(move)
      queue = once_round_from(move.index, so_far.stuck)
    }

    // The last search tried every table that's stuck. The proof is slow or fails without these.
    prove every index in queue { has_no_spot_as_it_lies(so_far.plan, index, survey) }
    prove every index in so_far.stuck { has_no_spot_as_it_lies(so_far.plan, index, survey) }

    // Only then is one table turned, and the list is started again from the top.
    turn = first_turn(so_far.plan, so_far.stuck, survey) else return so_far
    so_far.make(turn)
  }
}

fn Rearranged.make(edit self, move: Move) {
  claim @plan
    == Plan { ..old @plan, tables: (old @plan.tables).with_item_at(move.index, move.table) }
  claim every index: Size {
    @stuck.has(index) == (index != move.index and old @stuck.has(index))
  }

  @plan.tables[move.index] = move.table
  @stuck.retain(index => index != move.index)
}

// Down the list from `start`, and then from its top.
fn once_round_from(start: Size, indexes: [Size]) -> List<Size> {
  indexes.filter(index => index >= start) + indexes.filter(index => index < start)
}

// The first of these tables that has a dry spot as it lies.
fn first_move(plan: Plan, indexes: [Size], survey: Survey) -> Move? {
  claim match result {
    some(move) => indexes.has(move.index) and leaves_it_dry(move, plan, survey)
    none => every index in indexes { has_no_spot_as_it_lies(plan, index, survey) }
  }

  for index in indexes {
    spot = dry_spot(plan, index, survey) else continue
    return Move { index, table: Table { ..plan.tables[index], spot } }
  }

  none
}

// The first of these tables that has a dry spot once it's turned.
fn first_turn(plan: Plan, indexes: [Size], survey: Survey) -> Move? {
  claim match result {
    some(move) => indexes.has(move.index) and leaves_it_dry(move, plan, survey)
    none => every index in indexes { has_no_spot_turned(plan, index, survey) }
  }

  for index in indexes {
    if plan.tables[index].kind.is_round { continue }
    turned = pieces.turned(copy plan, :table(index))
    if first_move(turned, [index], survey) is some(move) { return move }
  }

  none
}

// The nearest free place where a table is dry and there's room to stand at it.
fn dry_spot(plan: Plan, index: Size, survey: Survey) -> Spot? {
  // A table is never sent to where it would get wet, or have no room.
  claim if result is some(spot) {
    is_status_of(:dry, Table { ..plan.tables[index], spot }, survey, plan)
  }

  table = plan.tables[index]
  others = pieces.without(plan, :table(index))
  under_water = Set.of(survey.puddles.flat_map(puddle => puddle.nodes))
  spots_by_distance(table.spot).first_where(spot => {
    // Judging a spot in full is slow, so the quick ways to rule one out come first.
    survey.fabric.mesh.cell_over(spot.point()) is some(cell)
      and survey.fabric.heights[cell] >= F64(plan.standing_height)
      and not under_water.has(cell)
      and is_free_for_table(others, Table { ..table, spot })
      and cover_of(Table { ..table, spot }, survey.fabric.mesh, plan) == :covered
      and is_dry(Table { ..table, spot }, survey, plan)
  })
}

fn is_dry(table: Table, survey: Survey, plan: Plan) -> Bool {
  claim result == is_status_of(:dry, table, survey, plan)

  threats_to(table, survey, plan).status() == :dry
}

// Nothing has changed but where tables are and how they lie. A table that was dry is as it was, and
// so is each that's stuck. Those that are stuck are just the ones that still aren't dry.
spec fn is_rearranged(before: Plan, after: Plan, stuck: [Size], survey: Survey) -> Bool {
  after == Plan { ..before, tables: after.tables }
    and after.tables.size == before.tables.size
    and (every index in stuck { index < before.tables.size })
    and every index, was in before.tables {
      now = after.tables[index]
      is_same_table(was, now)
        and stuck.has(index) == not is_status_of(:dry, now, survey, before)
        and if stuck.has(index) or is_status_of(:dry, was, survey, before) { now == was }
    }
}

spec fn leaves_it_dry(move: Move, plan: Plan, survey: Survey) -> Bool {
  is_same_table(plan.tables[move.index], move.table)
    and is_status_of(:dry, move.table, survey, plan)
}

spec fn is_same_table(was: Table, now: Table) -> Bool {
  now == Table { ..was, spot: now.spot, is_turned: now.is_turned }
}

spec fn has_no_spot_as_it_lies(plan: Plan, index: Size, survey: Survey) -> Bool {
  dry_spot(plan, index, survey) is none
}

// A round table can't be turned.
spec fn has_no_spot_turned(plan: Plan, index: Size, survey: Survey) -> Bool {
  plan.tables[index].kind.is_round
    or dry_spot(pieces.turned(plan, :table(index)), index, survey) is none
}
