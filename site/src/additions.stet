// The toolbar's new pieces, each of which is put in a good place.
import ./editor
import ./pitch
import ./rules/furniture { Kind }
import ./rules/placing/new_pole
import ./rules/placing/new_table
import ./rules/placing/new_tie
import ./rules/plan { most_tables }
import ./rules/rig

pub live can_add_tie = pitch.plan.rig.ties.size < rig.most_ties
pub live can_add_pole = pitch.plan.rig.poles.size < rig.most_poles
pub live can_add_table = pitch.plan.tables.size < most_tables

// It follows the selected tie-down, if there is one.
pub fn add_tie() {
  edge = if editor.selected is some(:tie(index)) { index } else { new_tie.longest_edge(pitch.plan) }
  editor.add(:tie(edge + 1), new_tie.with_tie(pitch.plan, edge))
}

pub fn add_pole() {
  editor.add(
    :pole(pitch.plan.rig.poles.size),
    new_pole.with_pole(pitch.plan, pitch.verdict?.survey),
  )
}

pub fn add_table(kind: Kind) {
  editor.add(:table(pitch.plan.tables.size), new_table.with_table(pitch.plan, kind))
}
