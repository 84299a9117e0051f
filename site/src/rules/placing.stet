// Finding a good place for a new piece, or for a table that's wet or has no room.
import ./fabric { Fabric, most_sweeps }
import ./furniture { Kind, Table }
import ./kit { PoleRow }
import ./lawn { Slope, Spot }
import ./loadout
import ./mesh { Mesh }
import ./plan { Plan, most_tables }
import ./rig { Pole, PoleHeight, Rig, Tie }
import ./survey { Survey }
import ./threats { cover_of, is_status_of, threats_to }
import ./pieces
import ./walls

// The room that's left between two tables, and round a pole.
const aisle = 60
const pole_room = 40

// A new pole is tried at each of these heights above the fabric.
const lifts = [100.0, 150.0, 200.0, 250.0, 300.0]

// The new tie-down goes halfway along a span, and follows the one that starts it.
pub fn with_tie(take plan: Plan, span: Size) -> Plan {
  require plan.rig.ties.size < rig.most_ties

  (start, end) = (plan.rig.ties[span], plan.rig.ties[plan.rig.tie_after(span)])
  spot = ((start.spot.point() + end.spot.point()) / 2.0).snapped()
  height = pieces.nearest_height(F64(start.height + end.height) / 2.0).clamp(0, rig.highest_tie)
  hung = walls.after_adding_tie(plan, span)
  plan.rig.ties.insert(span + 1, Tie { spot, height })
  plan.walls = hung
  plan
}

pub fn longest_span(plan: Plan) -> Size {
  lengths = List.filled_by(plan.rig.ties.size, span => {
    squared_distance(plan.rig.ties[span].spot, plan.rig.ties[plan.rig.tie_after(span)].spot)
  })

  lengths.find(lengths.max() else 0) else 0
}

// This always adds a pole, which is the shortest of those that leave the least water.
pub fn with_pole(take plan: Plan, survey: read Survey?) -> Plan {
  require plan.rig.poles.size < rig.most_poles

  choices = poles_to_try(plan, survey).map(pole => with_added(plan.rig, pole))
  held = choices.map(choice => {
    survey_when_settled(choice, plan.slope).map(whole_liters) else Int.max_value()
  })

  plan.rig = choices[held.find(held.min() else 0) else 0]
  plan
}

// The plan with one more pole, if one is found that helps. `survey` is of the plan as it is, and
// `rows` are the kit's.
pub fn with_prop(plan: Plan, survey: Survey, rows: [PoleRow]) -> Plan? {
  require plan.rig.poles.size < rig.most_poles

  // The tent then has no puddle, or holds less water in all.
  claim if result is some(next) {
    survey_when_settled(next.rig, next.slope) is some(after)
      and (after.puddles.is_empty() or after.liters() < survey.liters())
  }

  // The new pole reaches the fabric, and with any rows in the kit, it's one that can be spared.
  claim if result is some(next) {
    next.rig.poles.last() is some(pole)
      and next.rig.poles == plan.rig.poles + [pole]
      and next.rig.ties == plan.rig.ties
      and survey_when_settled(next.rig, next.slope) is some(after)
      and after.fabric.contact_of(pole) == :holds_fabric
      and (rows.is_empty() or loadout.is_spared(plan.rig, next.rig, rows))
  }

  var best: Plan? = none, least = Int.max_value()
  for pole in nearest_in_kit(poles_to_try(plan, survey), rows) {
    next = Plan { ..plan, rig: with_added(plan.rig, pole) }
    if not rows.is_empty() and not loadout.can_spare(plan.rig, next.rig, rows) { continue }
    after = survey_when_settled(next.rig, next.slope) else continue
    if after.fabric.contact_of(pole) != :holds_fabric { continue }
    helps = after.puddles.is_empty() or after.liters() < survey.liters()
    if helps and whole_liters(after) < least { (best, least) = (next, whole_liters(after)) }
  }

  best
}

// They stand under the puddle that holds most, or else near the middle of the tent. The shortest
// is first.
fn poles_to_try(plan: Plan, survey: read Survey?) -> List<Pole> {
  wanted = survey?.puddles.max_by(puddle => puddle.liters)?.deepest else plan.rig.middle().snapped()
  free = spots_by_distance(wanted).filter(spot => has_room_for_pole(plan, spot))
  spot =
    best_of(free, plan.rig, (mesh, spot) => mesh.cell_over(spot.point()) is not none) else wanted
  headroom = survey?.fabric.headroom_at(spot.point()) else 200.0
  lifts[..].map(lift => {
    height = pieces.nearest_height(headroom + lift).clamp(rig.shortest_pole, rig.tallest_pole)
    Pole { spot, height }
  })
}

// The nearest that each row comes to each of the poles that are wanted, with the shortest first.
fn nearest_in_kit(wanted: [Pole], rows: [PoleRow]) -> List<Pole> {
  if rows.is_empty() { return wanted }
  var poles = List<Pole>()
  for pole in wanted {
    for row in rows {
      height = PoleHeight.of(row.nearest_to(pole.height)) else continue
      if not poles.has(Pole { ..pole, height }) { poles.push(Pole { ..pole, height }) }
    }
  }

  poles.sorted_by(pole => pole.height)
}

fn with_added(pitched: Rig, pole: Pole) -> Rig { Rig { ..pitched, poles: pitched.poles + [pole] } }

// A taller pole isn't worth a fraction of a liter.
fn whole_liters(survey: Survey) -> Int { survey.liters().ceil().to_int_clamped() }

fn survey_when_settled(pitched: Rig, slope: Slope) -> Survey? {
  claim if result is some(survey) { survey.fabric.rig == pitched and survey.slope == slope }

  var fabric = Fabric(pitched) catch _ { return none }
  fabric.relax(most_sweeps)
  Survey.of(fabric, slope)
}

pub fn with_table(take plan: Plan, kind: Kind) -> Plan {
  require plan.tables.size < most_tables

  middle = plan.rig.middle().snapped()
  table = Table { name: unused_name(plan, kind), kind, spot: middle }
  free = spots_by_distance(middle).filter(spot => has_room(plan, Table { ..table, spot }))
  best = best_of(free, plan.rig, (mesh, spot) => {
    cover_of(Table { ..table, spot }, mesh, plan) == :covered
  })

  plan.tables.push(Table { ..table, spot: best else middle })
  plan
}

// The first spot that's under the fabric, or else just the first.
fn best_of(spots: [Spot], pitched: Rig, is_under: fn(Mesh, Spot) -> Bool) -> Spot? {
  mesh = Mesh(pitched) catch _ { return spots.first() }
  spots.first_where(spot => is_under(mesh, spot)) else spots.first()
}

// `stuck` has the index of each table that's still threatened, or still has no room.
pub data Rearranged { plan: Plan, stuck: List<Size> }

// Moves each table that isn't dry to its nearest dry spot, and turns it if that's the only way.
pub fn with_dry_spots(plan: Plan, survey: Survey) -> Rearranged {
  claim is_rearranged(plan, result.plan, result.stuck, survey)

  // No search would find a spot for a table that's stuck, in the plan that's left, turned or not.
  claim every index in result.stuck {
    has_no_spot(result.plan, index, survey, false) and has_no_spot(result.plan, index, survey, true)
  }

  indexes = List.filled_by(plan.tables.size, index => Size(index))
  var stuck = indexes.filter(index => not is_comfortable(plan.tables[index], survey, plan))

  // A move may free a spot for an earlier table, so this goes round and round the list. It only
  // turns a table once none can move as it lies, and then starts again from the top.
  var next = copy plan, last_moved = 0
  loop {
    invariant is_rearranged(plan, next, stuck, survey)

    in_order = stuck.filter(it => it >= last_moved) + stuck.filter(it => it < last_moved)
    as_it_lies = first_move(next, in_order, survey)
    move = as_it_lies else first_move(next, stuck, survey, is_turning: true) else break
    next.tables[move.index] = move.table
    stuck = stuck.filter(it => it != move.index)
    last_moved = as_it_lies?.index else 0
  }

  Rearranged { plan: next, stuck }
}

data Move { index: Size, table: Table }

// The first of these tables that has a dry spot, and how it would stand there.
fn first_move(plan: Plan, indexes: [Size], survey: Survey, is_turning: Bool = false) -> Move? {
  claim if result is some(move) {
    indexes.has(move.index)
      and is_same_table(plan.tables[move.index], move.table)
      and is_status_of(:dry, move.table, survey, plan)
  }

  claim if result is none {
    every index in indexes { has_no_spot(plan, index, survey, is_turning) }
  }

  for index in indexes {
    if is_turning and plan.tables[index].kind.is_round { continue }
    tried = if is_turning { pieces.turned(copy plan, :table(index)) } else { copy plan }
    spot = dry_spot(tried, index, survey) else continue
    return Move { index, table: Table { ..tried.tables[index], spot } }
  }

  none
}

// Nothing has changed but where tables are and how they lie. A table that was dry is as it was, and
// so is each that's stuck. Those that are stuck are just the ones that still aren't dry.
spec fn is_rearranged(before: Plan, after: Plan, stuck: [Size], survey: Survey) -> Bool {
  after == Plan { ..before, tables: after.tables }
    and after.tables.size == before.tables.size
    and (every index in stuck { index < before.tables.size })
    and every index, was in before.tables {
      now = after.tables[index]
      is_same_table(was, now)
        and stuck.has(index) == not is_status_of(:dry, now, survey, before)
        and if stuck.has(index) or is_status_of(:dry, was, survey, before) { now == was }
    }
}

spec fn is_same_table(was: Table, now: Table) -> Bool {
  now == Table { ..was, spot: now.spot, is_turned: now.is_turned }
}

// A round table can't be turned.
spec fn has_no_spot(plan: Plan, index: Size, survey: Survey, is_turning: Bool) -> Bool {
  if not is_turning { return dry_spot(plan, index, survey) is none }
  plan.tables[index].kind.is_round
    or dry_spot(pieces.turned(plan, :table(index)), index, survey) is none
}

// The nearest free place where a table is dry and there's room to stand at it.
pub fn dry_spot(plan: Plan, index: Size, survey: Survey) -> Spot? {
  claim if result is some(spot) {
    is_comfortable(Table { ..plan.tables[index], spot }, survey, plan)
  }

  // A table is never sent to where it would get wet, or have no room.
  claim if result is some(spot) {
    is_status_of(:dry, Table { ..plan.tables[index], spot }, survey, plan)
  }

  table = plan.tables[index]
  others = pieces.without(plan, :table(index))
  under_water = Set.of(survey.puddles.flat_map(puddle => puddle.nodes))
  spots_by_distance(table.spot).first_where(spot => {
    // Judging a spot in full is slow, so the quick ways to rule one out come first.
    survey.fabric.mesh.cell_over(spot.point()) is some(cell)
      and survey.fabric.heights[cell] >= F64(plan.standing_height)
      and not under_water.has(cell)
      and has_room(others, Table { ..table, spot })
      and cover_of(Table { ..table, spot }, survey.fabric.mesh, plan) == :covered
      and is_comfortable(Table { ..table, spot }, survey, plan)
  })
}

fn is_comfortable(table: Table, survey: Survey, plan: Plan) -> Bool {
  threats_to(table, survey, plan).status() == :dry
}

fn unused_name(plan: Plan, kind: Kind) -> Text {
  var number = 1
  loop {
    name = if number == 1 and kind != :dining { "{kind.label}" } else { "{kind.label} {number}" }
    if not plan.tables.any(table => table.name == name) { return name }
    number += 1
  }
}

// Every corner of every square on the lawn, with the nearest first.
fn spots_by_distance(from: Spot) -> List<Spot> {
  var spots = List<Spot>()
  for y in 0..=lawn.depth by lawn.square_size {
    for x in 0..=lawn.width by lawn.square_size { spots.push(Spot { x, y }) }
  }

  spots.sorted_by(spot => squared_distance(spot, from))
}

fn squared_distance(a: Spot, b: Spot) -> Int {
  (a.x - b.x) * (a.x - b.x) + (a.y - b.y) * (a.y - b.y)
}

fn has_room_for_pole(plan: Plan, spot: Spot) -> Bool {
  plan.tables.all(table => not table.is_near(spot, pole_room))
    and plan.rig.poles.all(pole => squared_distance(pole.spot, spot) >= 100 * 100)
}

fn has_room(plan: Plan, table: Table) -> Bool {
  plan.rig.poles.all(pole => not table.is_near(pole.spot, pole_room))
    and plan.tables.all(other => are_apart(table, other))
}

fn are_apart(a: Table, b: Table) -> Bool {
  (a.spot.x - b.spot.x).abs() >= a.half_width() + b.half_width() + aisle
    or (a.spot.y - b.spot.y).abs() >= a.half_depth() + b.half_depth() + aisle
}
