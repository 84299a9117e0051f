// The rows of the pitching plan's three lists.
import fields
import ./rules/fates { Fate }
import ./rules/pieces { Piece }
import ./rules/plan { Plan }
import ./rules/survey { Survey }
import ./rules/verdict { Verdict }
import ./words

// Lengths are in centimeters.
pub data SupportRow { name: Text, height: Int, across: Int, down: Int, note: Text }
pub data TableRow { number: Int, name: Text, is_flagged: Bool, note: Text, headroom: F64? }
pub data RainRow { place: Text, cells: Int, note: Text }

pub SupportRow is fields.Fields
pub TableRow is fields.Fields
pub RainRow is fields.Fields

// Heights and positions don't depend on the fabric, so they're listed even with no verdict.
pub fn supports(plan: Plan, verdict: Verdict?) -> List<SupportRow> {
  var rows = List<SupportRow>()
  for i, pole in plan.rig.poles {
    rows.push(support(:pole(i), plan, words.pole_role(pole, verdict)))
  }

  for i, tie in plan.rig.ties { rows.push(support(:tie(i), plan, words.tie_role(tie))) }

  rows
}

fn support(piece: Piece, plan: Plan, note: Str) -> SupportRow {
  spot = piece.spot_in(plan)
  height = piece.height_in(plan) else panic("a support has a height")
  SupportRow { name: piece.name_in(plan), height, across: spot.x, down: spot.y, note }
}

pub fn tables(plan: Plan, verdict: Verdict) -> List<TableRow> {
  claim result.size == plan.tables.size
  claim every i, row in result {
    i < verdict.threats.size
      and row.name == plan.tables[i].name
      and row.is_flagged == verdict.threats[i].is_flagged()
  }

  List.filled_by(plan.tables.size, i => TableRow {
    number: i,
    name: plan.tables[i].name,
    is_flagged: verdict.threats[i].is_flagged(),
    note: words.threats(verdict.threats[i], plan).join(" "),
    headroom: verdict.threats[i].headroom,
  })
}

pub fn rain(survey: Survey) -> List<RainRow> {
  claim result.sum(row => row.cells) == survey.fabric.mesh.cells.size

  survey.counts.map((fate, cells) => RainRow {
    place: words.capitalized(words.fate(fate, survey.fabric.rig)),
    cells,
    note: puddle_note(fate, survey),
  })
}

fn puddle_note(fate: Fate, survey: Survey) -> Text {
  :puddle(index) = fate else return ""
  puddle = survey.puddles[index]
  overflow = words.outlet(puddle.overflow.outlet, survey.fabric.rig)
  "Holds {words.liters(puddle.liters)}, {words.depth(puddle.depth)} deep, then overflows at {overflow}."
}
