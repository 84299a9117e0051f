// The changes that the page works out for a person: new pieces, better places for tables, and
// heights that suit the kit.
import widgets/toasts
import ./editor
import ./pitch
import ./rules/furniture { Kind }
import ./rules/loadout
import ./rules/pieces { Piece }
import ./rules/placing/dry_spots
import ./rules/placing/new_pole
import ./rules/placing/new_table
import ./rules/placing/new_tie
import ./rules/plan { Plan, most_tables }
import ./rules/refit
import ./rules/rig
import ./van
import ./words

pub live can_add_tie = pitch.plan.rig.ties.size < rig.most_ties
pub live can_add_pole = pitch.plan.rig.poles.size < rig.most_poles
pub live can_add_table = pitch.plan.tables.size < most_tables

// It follows the selected tie-down, if there is one.
pub fn add_tie() {
  edge = if editor.selected is some(:tie(index)) { index } else { new_tie.longest_edge(pitch.plan) }
  add(:tie(edge + 1), new_tie.with_tie(pitch.plan, edge))
}

pub fn add_pole() {
  add(:pole(pitch.plan.rig.poles.size), new_pole.with_pole(pitch.plan, pitch.verdict?.survey))
}

pub fn prop_up_puddle() {
  verdict = pitch.verdict else return
  if loadout.are_all_poles_in_use(pitch.plan.rig, van.rows) {
    toasts.show("There's no spare pole in your kit.", kind: :warning)
  } else if new_pole.with_prop(pitch.plan, verdict.survey, van.rows) is some(next) {
    add(:pole(pitch.plan.rig.poles.size), next)
  } else {
    toasts.show("No pole was found that helps. Try lowering a tie-down.", kind: :warning)
  }
}

pub fn add_table(kind: Kind) {
  add(:table(pitch.plan.tables.size), new_table.with_table(pitch.plan, kind))
}

fn add(piece: Piece, take next: Plan) {
  editor.change(next)
  editor.select(piece)
  Window.focus(piece.id())
}

pub fn find_dry_spots() {
  verdict = pitch.verdict else return
  next = dry_spots.with_dry_spots(pitch.plan, verdict.survey)
  stuck = next.stuck.map(index => next.plan.tables[index].name)
  editor.change(next.plan)
  if not stuck.is_empty() {
    toasts.show(
      "There's no free, dry spot with room to stand for {words.list(stuck)}.",
      kind: :warning,
    )
  }
}

pub fn use_my_poles() {
  editor.change(refit.with_own_poles(pitch.plan, van.rows))
  if not van.without_poles.is_empty() {
    toasts.show(
      "No spare pole is near the height of {words.names_of(van.without_poles, pitch.plan)}.",
      kind: :warning,
    )
  }
}
