// How the page words its measurements, its findings and what a remedy couldn't do.
import ./rules/fates { Fate, Outlet }
import ./rules/footprint { Footprint, stretch_of }
import ./rules/furniture { Kind }
import ./rules/kit { PoleRow, Sheet }
import ./rules/lawn { Spot }
import ./rules/loadout { Supply }
import ./rules/pieces { Piece }
import ./rules/plan { Plan }
import ./rules/rig { Pole, Rig, Tie, tie_letter }
import ./rules/survey { Drip, Puddle, Survey }
import ./rules/threats { Status, Threats }
import ./rules/verdict { Obstacle, Outcome, Verdict }

pub const no_verdict = "No verdict."
pub const no_verdict_yet = "No verdict yet"
pub const still_settling = "The fabric is still settling."
pub const no_sheet = "Your kit has no sheet, so any pitch fits."
pub const no_spare_pole = "There's no spare pole in your kit."
pub const no_pole_helps = "No pole was found that helps. Try lowering a tie-down."

pub fn in_meters(cm: Int) -> Text { (F64(cm) / 100.0).to_fixed(2) }

pub fn meters(cm: Int) -> Text { "{in_meters(cm)} m" }

fn range(least: Int, most: Int) -> Text {
  if least == most { meters(most) } else { "{in_meters(least)}–{meters(most)}" }
}

pub fn heights(row: PoleRow) -> Text { range(row.shortest, row.longest) }

pub fn sheet(of: Sheet) -> Text { "{meters(of.longer)} by {meters(of.shorter)}" }

// The shape is only approximate, so this is rounded down to 10 cm.
pub fn headroom(cm: F64) -> Text { "{((cm / 10.0).floor() / 10.0).to_fixed(1)} m" }

pub fn area(cells: Int) -> Text { "{lawn.square_meters(cells).to_fixed(1)} m²" }

pub fn liters(amount: F64) -> Text {
  if amount < 1.0 { "under 1 L" } else { "{amount.round().to_int_clamped().with_commas()} L" }
}

pub fn depth(cm: F64) -> Text {
  if cm < 1.0 { "under 1 cm" } else { "{cm.to_fixed(0)} cm" }
}

pub fn outlet(place: Outlet, rig: Rig) -> Text {
  match place {
    :near_tie(index) => "tie-down {tie_letter(index)}"
    :mid_edge(index) => "edge {edge(index, rig)}"
  }
}

fn edge(index: Size, rig: Rig) -> Text { "{tie_letter(index)}–{tie_letter(rig.tie_after(index))}" }

pub fn walls(plan: Plan) -> Text {
  "Walls: {list(plan.walls.map(index => edge(index, plan.rig)))}."
}

pub fn fate(of: Fate, rig: Rig) -> Text {
  match of {
    :outlet(place) => "off {outlet(place, rig)}"
    :puddle(index) => "into puddle {index + 1}"
  }
}

pub fn puddle(of: Puddle, rig: Rig) -> Text {
  overflow = outlet(of.overflow.outlet, rig)
  "Holds {liters(of.liters)}, {depth(of.depth)} deep, then overflows at {overflow}."
}

pub fn obstacle(of: Obstacle) -> Text {
  match of {
    :tangled(:ties_too_close(first, second)) =>
      "Tie-downs {tie_letter(first)} and {tie_letter(second)} are less than a meter apart."
    :tangled(:hem_crosses_itself) => "The fabric's edge crosses itself. Drag the tie-downs apart."
    :tangled(:no_room_inside) =>
      "There's no room for fabric inside the edge. Drag the tie-downs apart."
    :never_settled => "The fabric didn't settle. Try moving a pole or a tie-down."
  }
}

pub fn position(spot: Spot) -> Text { "{meters(spot.x)} across, {meters(spot.y)} down" }

// How a lawn slopes along one direction, given the names of its two ends.
pub fn fall(percent: Int, start: Str, end: Str) -> Text {
  if percent == 0 {
    "Level"
  } else {
    "{percent.abs()}% to {if percent < 0 { start } else { end }}"
  }
}

// What a verdict assumes and what it leaves out, for a reader who only has the printout.
pub fn conditions(plan: Plan) -> Text {
  across = fall(plan.slope.to_right, "left", "right").lower_ascii()
  down = fall(plan.slope.to_front, "top", "bottom").lower_ascii()
  lawn_words = if across == down {
    "level"
  } else {
    "falls {list([across, down].filter(it => it != "level"))}"
  }

  "Fabric: {plan.rig.tension.label.lower_ascii()}. Lawn: {lawn_words}. "
    + "Wind: {plan.wind.label.lower_ascii()}, which carries water {meters(plan.wind.reach)}. "
    + "This plan doesn't say whether the tent is safe in wind."
}

pub fn kind(of: Kind) -> Text {
  if of.is_round { return "{of.label}, {meters(of.length)} round" }
  "{of.label}, {meters(of.length)} by {meters(of.breadth)}"
}

pub fn tie_role(tie: Tie) -> Text {
  if tie.height == 0 { "Staked to the ground." } else { "On an edge pole." }
}

pub fn pole_role(pole: Pole, verdict: Verdict?) -> Text {
  contact = verdict?.survey.fabric.contact_of(pole) else return no_verdict
  match contact {
    :holds_fabric => "Holds up the fabric."
    :too_short => "Too short to reach the fabric."
    :outside => "Not under the fabric."
  }
}

pub fn supply(of: Supply, rows: [PoleRow]) -> Text {
  match of {
    :from_row(index) => "Row {index + 1}, {heights(rows[index])}"
    :no_pole => "No pole"
    :not_needed => "None needed"
  }
}

fn names_of(pieces: [Piece], plan: Plan) -> Text { list(pieces.map(piece => piece.name_in(plan))) }

pub fn pitch_size(size: Footprint, owned: Sheet?) -> Text {
  start = "The pitch is {meters(size.length)} by {meters(size.width)}"
  of = owned else return "{start}."
  (shortest, longest) = stretch_of(of.longer)
  (narrowest, widest) = stretch_of(of.shorter)
  "{start}, and your sheet makes {range(shortest, longest)} by {range(narrowest, widest)}."
}

// A sentence for each thing that's wrong with a table's place.
pub fn threats(found: Threats, plan: Plan) -> List<Text> {
  // A threatened table is never said to stay dry, and no table is left with nothing said.
  claim result.has("Stays dry.") == not found.is_flagged()
  claim not result.is_empty()

  var sentences = List<Text>()
  if not found.is_flagged() { sentences.push("Stays dry.") }
  if found.cover == :uncovered { sentences.push("Not fully under the canopy.") }
  (overflows, drips) =
    (found.drips.filter(it => it.is_overflow), found.drips.filter(it => not it.is_overflow))
  if not drips.is_empty() {
    flow = plan.rain.liters_per_hour(drips.sum(drip => drip.cells))
    sentences.push("Splashed from {outlets(drips, plan.rig)}, {liters(flow)} an hour.")
  }

  if not overflows.is_empty() {
    sentences.push("Splashed from {outlets(overflows, plan.rig)} once a puddle overflows.")
  }

  if found.cover == :near_hem and found.drips.is_empty() {
    sentences.push("So near the edge that rain blows in.")
  }

  for index in found.puddles { sentences.push("Under puddle {index + 1}.") }

  if found.is_low and found.headroom is some(least) {
    sentences.push("Only {headroom(least)} of headroom.")
  }

  for index in found.poles { sentences.push("Pole {index + 1} stands in it.") }

  sentences
}

fn outlets(drips: [Drip], rig: Rig) -> Text {
  var names = List<Text>()
  for drip in drips.sorted_by(drip => -drip.cells) {
    name = outlet(drip.outlet, rig)
    if not names.has(name) { names.push(name) }
  }

  list(names)
}

pub fn no_verdict_headline(reason: Obstacle) -> Text {
  match reason {
    :tangled(_) => "No verdict: this can't be pitched"
    :never_settled => "No verdict"
  }
}

pub fn headline(outcome: Outcome, verdict: Verdict, plan: Plan) -> Text {
  match outcome {
    :ready | :puddle if plan.tables.is_empty() => "There are no tables to keep dry yet"
    :ready => "Every table stays dry"
    :beyond_kit => "Your kit can't make this pitch"
    :puddle => "No table is threatened, but the fabric holds water"
    :no_room | :no_room_and_puddle => {
      names = tables_with(:no_room, verdict, plan)
      "{named_or_counted(names, plan)} {have_no_room(names)}"
    }
    :threatened => {
      names = tables_with(:threatened, verdict, plan)
      "{named_or_counted(names, plan)} {if names.size == 1 { "is" } else { "are" }} threatened"
    }
  }
}

// What the banner says under its headline. `of_kit` has the sentences from `kit_faults`.
pub fn detail(outcome: Outcome, verdict: Verdict, plan: Plan, of_kit: [Text]) -> Text {
  var sentences = List<Text>()
  names = tables_with(:no_room, verdict, plan)
  if outcome == :threatened and not names.is_empty() {
    sentences.push("{list(names)} {have_no_room(names)}.")
  }

  (sentences + of_kit + [pooling(verdict.survey), standing_room(verdict, plan)]).join(" ")
}

// A sentence for each reason why the kit can't make the pitch.
pub fn kit_faults(
  without_poles: [Piece],
  misfit: Sheet?,
  size: Footprint,
  plan: Plan,
) -> List<Text> {
  var sentences = List<Text>()
  if not without_poles.is_empty() {
    sentences.push("No pole for {names_of(without_poles, plan)}.")
  }

  if misfit is not none { sentences.push(pitch_size(size, misfit)) }

  sentences
}

fn tables_with(status: Status, verdict: Verdict, plan: Plan) -> List<Text> {
  var names = List<Text>()
  for i, found in verdict.threats {
    if found.status() == status { names.push(plan.tables[i].name) }
  }

  names
}

// A headline is only long enough for three names.
fn named_or_counted(tables: [Text], plan: Plan) -> Text {
  if tables.size <= 3 { list(tables) } else { "{tables.size} of the {plan.tables.size} tables" }
}

fn have_no_room(tables: [Text]) -> Text {
  if tables.size == 1 { "has no room" } else { "have no room" }
}

fn pooling(survey: Survey) -> Text {
  if survey.puddles.is_empty() { return "All the rain runs off." }
  puddles = survey.puddles.size.with_noun("puddle", "puddles")
  "Rain pools in {puddles}, holding {liters(survey.liters())}."
}

fn standing_room(verdict: Verdict, plan: Plan) -> Text {
  (standing, whole) = (verdict.standing_cells(plan.standing_height), verdict.survey.fates.size)
  "There's room to stand under {area(standing)} of the canopy's {area(whole)}."
}

pub fn no_dry_spot_for(tables: [Text]) -> Text {
  "There's no free, dry spot with room to stand for {list(tables)}."
}

pub fn no_pole_near(supports: [Piece], plan: Plan) -> Text {
  "No spare pole is near the height of {names_of(supports, plan)}."
}

pub fn capitalized(phrase: Str) -> Text { phrase[..1].upper_ascii() + phrase[1..] }

// Joins them as in "a, b and c".
pub fn list(items: [Text]) -> Text {
  if items.size < 2 { return items.join("") }
  "{items[..items.size - 1].join(", ")} and {items[items.size - 1]}"
}

expect headroom(199.9) == "1.9 m" and headroom(200.0) == "2.0 m"
expect liters(0.4) == "under 1 L" and liters(2470.2) == "2,470 L"
expect list(["a"]) == "a" and list(["a", "b", "c"]) == "a, b and c"
