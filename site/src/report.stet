// The rows of the pitching plan's lists.
import fields
import ./rules/fates { Fate }
import ./rules/kit { PoleRow }
import ./rules/lawn { Spot }
import ./rules/loadout { Supply }
import ./rules/pieces { Piece }
import ./rules/plan { Plan }
import ./rules/rig { tie_letter }
import ./rules/survey { Survey }
import ./rules/threats { Status }
import ./rules/verdict { Verdict }
import ./words

// Lengths are in centimeters.
pub data SupportRow {
  name: Text,
  height: Int,
  across: Int,
  down: Int,
  note: Text,
  supply: Text,
  has_no_pole: Bool,
}

pub data LoadingRow { number: Int, heights: Text, bring: Int, owned: Int }
pub data TableRow { number: Int, name: Text, status: Status, note: Text, headroom: F64? }
pub data RainRow { place: Text, cells: Int, note: Text }

pub SupportRow is fields.Fields
pub LoadingRow is fields.Fields
pub TableRow is fields.Fields
pub RainRow is fields.Fields

// Heights and positions don't depend on the fabric, so they're listed even with no verdict.
pub fn supports(plan: Plan, verdict: Verdict?, owned: [PoleRow]) -> List<SupportRow> {
  claim result.size == plan.rig.poles.size + plan.rig.ties.size
  claim every i, pole in plan.rig.poles {
    describes(result[i], "Pole {i + 1}", pole.height, pole.spot)
      and result[i].note == words.pole_role(pole, verdict)
  }

  claim every i, tie in plan.rig.ties {
    row = result[plan.rig.poles.size + i]
    describes(row, "Tie-down {tie_letter(i)}", tie.height, tie.spot)
      and row.note == words.tie_role(tie)
  }

  claim every i, supply in loadout.supplies(plan.rig, owned) { tells_of(result[i], supply, owned) }

  supplies = loadout.supplies(plan.rig, owned)
  var rows = List<SupportRow>()
  for i, pole in plan.rig.poles {
    invariant rows.size == i and every j, row in rows { tells_of(row, supplies[j], owned) }

    rows.push(support(:pole(i), plan, words.pole_role(pole, verdict), supplies[rows.size], owned))
  }

  for i, tie in plan.rig.ties {
    invariant rows.size == plan.rig.poles.size + i

    rows.push(support(:tie(i), plan, words.tie_role(tie), supplies[rows.size], owned))
  }

  rows
}

spec fn describes(row: SupportRow, name: [u8], height: Int, spot: Spot) -> Bool {
  row.name.bytes == name and row.height == height and row.across == spot.x and row.down == spot.y
}

spec fn tells_of(row: SupportRow, supply: Supply, owned: [PoleRow]) -> Bool {
  row.supply == words.supply(supply, owned) and row.has_no_pole == (supply == :no_pole)
}

fn support(piece: Piece, plan: Plan, note: Str, supply: Supply, owned: [PoleRow]) -> SupportRow {
  spot = piece.spot_in(plan)
  height = piece.height_in(plan) else panic("a support has a height")
  SupportRow {
    name: piece.name_in(plan),
    height,
    across: spot.x,
    down: spot.y,
    note,
    supply: words.supply(supply, owned),
    has_no_pole: supply == :no_pole,
  }
}

pub fn loading(plan: Plan, owned: [PoleRow]) -> List<LoadingRow> {
  claim result.size == owned.size
  claim every i, row in result {
    row.number == i + 1 and row.bring == loadout.loading(plan.rig, owned)[i]
  }

  counts = loadout.loading(plan.rig, owned)
  List.filled_by(owned.size, i => LoadingRow {
    number: i + 1,
    heights: words.heights(owned[i]),
    bring: counts[i],
    owned: owned[i].count,
  })
}

pub fn tables(plan: Plan, verdict: Verdict) -> List<TableRow> {
  claim result.size == plan.tables.size
  claim every i, row in result {
    i < verdict.threats.size
      and row.name == plan.tables[i].name
      and row.status == verdict.threats[i].status()
      and identical(row.headroom, verdict.threats[i].headroom)
      and row.note == words.threats(verdict.threats[i], plan).join(" ")
  }

  List.filled_by(plan.tables.size, i => TableRow {
    number: i,
    name: plan.tables[i].name,
    status: verdict.threats[i].status(),
    note: words.threats(verdict.threats[i], plan).join(" "),
    headroom: verdict.threats[i].headroom,
  })
}

pub fn rain(survey: Survey) -> List<RainRow> {
  claim result.sum(row => row.cells) == survey.fabric.mesh.cells.size

  // Each fate has a row of its own, with the number of cells that have that fate.
  claim result.size == survey.counts.size
  claim every i, fate in survey.counts.keys() {
    result[i].cells == survey.fates.count(other => other == fate)
      and result[i].place == words.capitalized(words.fate(fate, survey.fabric.rig))
      and match fate {
        :outlet(_) => result[i].note.is_empty()
        :puddle(index) => index < survey.puddles.size
          and result[i].note == words.puddle(survey.puddles[index], survey.fabric.rig)
      }
  }

  survey.counts.map((fate, cells) => RainRow {
    place: words.capitalized(words.fate(fate, survey.fabric.rig)),
    cells,
    note: puddle_note(fate, survey),
  })
}

fn puddle_note(fate: Fate, survey: Survey) -> Text {
  :puddle(index) = fate else return ""
  words.puddle(survey.puddles[index], survey.fabric.rig)
}
