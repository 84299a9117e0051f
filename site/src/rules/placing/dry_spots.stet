// Finding a better place for each table that's threatened or has no room.
import ../furniture { Table }
import ../lawn { Spot }
import ../pieces
import ../plan { Plan }
import ../survey { Survey }
import ../threats { cover_of, is_status_of, threats_to }
import ./spots { is_free_for_table, spots_by_distance }

// `stuck` has the index of each table that's still threatened, or still has no room.
pub data Rearranged { plan: Plan, stuck: List<Size> }

// Moves each table that isn't dry to its nearest dry spot, and turns it if that's the only way.
pub fn with_dry_spots(plan: Plan, survey: Survey) -> Rearranged {
  claim is_rearranged(plan, result.plan, result.stuck, survey)

  // No search would find a spot for a table that's stuck, in the plan that's left, turned or not.
  claim every index in result.stuck {
    has_no_spot(result.plan, index, survey, false) and has_no_spot(result.plan, index, survey, true)
  }

  indexes = List.filled_by(plan.tables.size, index => Size(index))
  var stuck = indexes.filter(index => not is_comfortable(plan.tables[index], survey, plan))

  // A move may free a spot for an earlier table, so this goes round and round the list. It only
  // turns a table once none can move as it lies, and then starts again from the top.
  var next = copy plan, last_moved = 0
  loop {
    invariant is_rearranged(plan, next, stuck, survey)

    in_order = stuck.filter(it => it >= last_moved) + stuck.filter(it => it < last_moved)
    as_it_lies = first_move(next, in_order, survey)
    move = as_it_lies else first_move(next, stuck, survey, is_turning: true) else break
    next.tables[move.index] = move.table
    stuck = stuck.filter(it => it != move.index)
    last_moved = as_it_lies?.index else 0
  }

  Rearranged { plan: next, stuck }
}

data Move { index: Size, table: Table }

// The first of these tables that has a dry spot, and how it would stand there.
fn first_move(plan: Plan, indexes: [Size], survey: Survey, is_turning: Bool = false) -> Move? {
  claim if result is some(move) {
    indexes.has(move.index)
      and is_same_table(plan.tables[move.index], move.table)
      and is_status_of(:dry, move.table, survey, plan)
  }

  claim if result is none {
    every index in indexes { has_no_spot(plan, index, survey, is_turning) }
  }

  for index in indexes {
    if is_turning and plan.tables[index].kind.is_round { continue }
    tried = if is_turning { pieces.turned(copy plan, :table(index)) } else { copy plan }
    spot = dry_spot(tried, index, survey) else continue
    return Move { index, table: Table { ..tried.tables[index], spot } }
  }

  none
}

// Nothing has changed but where tables are and how they lie. A table that was dry is as it was, and
// so is each that's stuck. Those that are stuck are just the ones that still aren't dry.
spec fn is_rearranged(before: Plan, after: Plan, stuck: [Size], survey: Survey) -> Bool {
  after == Plan { ..before, tables: after.tables }
    and after.tables.size == before.tables.size
    and (every index in stuck { index < before.tables.size })
    and every index, was in before.tables {
      now = after.tables[index]
      is_same_table(was, now)
        and stuck.has(index) == not is_status_of(:dry, now, survey, before)
        and if stuck.has(index) or is_status_of(:dry, was, survey, before) { now == was }
    }
}

spec fn is_same_table(was: Table, now: Table) -> Bool {
  now == Table { ..was, spot: now.spot, is_turned: now.is_turned }
}

// A round table can't be turned.
spec fn has_no_spot(plan: Plan, index: Size, survey: Survey, is_turning: Bool) -> Bool {
  if not is_turning { return dry_spot(plan, index, survey) is none }
  plan.tables[index].kind.is_round
    or dry_spot(pieces.turned(plan, :table(index)), index, survey) is none
}

// The nearest free place where a table is dry and there's room to stand at it.
pub fn dry_spot(plan: Plan, index: Size, survey: Survey) -> Spot? {
  claim if result is some(spot) {
    is_comfortable(Table { ..plan.tables[index], spot }, survey, plan)
  }

  // A table is never sent to where it would get wet, or have no room.
  claim if result is some(spot) {
    is_status_of(:dry, Table { ..plan.tables[index], spot }, survey, plan)
  }

  table = plan.tables[index]
  others = pieces.without(plan, :table(index))
  under_water = Set.of(survey.puddles.flat_map(puddle => puddle.nodes))
  spots_by_distance(table.spot).first_where(spot => {
    // Judging a spot in full is slow, so the quick ways to rule one out come first.
    survey.fabric.mesh.cell_over(spot.point()) is some(cell)
      and survey.fabric.heights[cell] >= F64(plan.standing_height)
      and not under_water.has(cell)
      and is_free_for_table(others, Table { ..table, spot })
      and cover_of(Table { ..table, spot }, survey.fabric.mesh, plan) == :covered
      and is_comfortable(Table { ..table, spot }, survey, plan)
  })
}

fn is_comfortable(table: Table, survey: Survey, plan: Plan) -> Bool {
  threats_to(table, survey, plan).status() == :dry
}
