// The kit that's kept in this browser. It isn't part of the plan, so Undo doesn't reach it.
import storage
import widgets/toasts
import ./pitch
import ./rules/footprint
import ./rules/kit { Kit, PoleRow, Sheet }
import ./rules/loadout

live saved = storage.slot("kit", Kit {}, on.outside_change: stop_changing_row())

pub live sheet = @saved.value.sheet
pub live rows = @saved.value.rows
pub live can_make_pitch = loadout.can_make(pitch.plan.rig, @saved.value)
pub live without_poles = loadout.without_poles(pitch.plan.rig, @rows)
pub live pitch_size = footprint.measure(pitch.plan.rig.ties)

// The sheet, if there is one and it doesn't fit.
pub live misfit: Sheet? = if @sheet is some(sheet) and not @pitch_size.fits(sheet) {
  sheet
} else {
  none
}

// The index of the row that's being changed. It's forgotten whenever the rows may have moved.
pub var row_to_change: Size? = none

pub fn start_changing_row(index: Size) { @row_to_change = index }

pub fn stop_changing_row() { @row_to_change = none }

// Each edit is made to the newest kit that's saved, which may have rows that this tab hasn't seen.
pub fn set_sheet(next: Sheet?) { @saved.change(it => it.sheet = next) }

// It replaces the row that's being changed, or else is added. Fails with a Refusal if there's no
// room for it.
pub fn save_row(row: PoleRow) {
  if @row_to_change is some(index) {
    chosen = @rows[index]
    @saved.change(it => it.replace_row(index, chosen, row))
  } else {
    @saved.change(it => it.add_row(row))
  }

  stop_changing_row()
}

pub fn remove_row(index: Size) {
  chosen = @rows[index]
  @saved.change(it => it.remove_row(index, chosen))
  stop_changing_row()
}

task report_unreadable_kit {
  if @saved.is_unreadable {
    toasts.show(
      "The kit that was kept in this browser couldn't be read, so no pitch is checked against it.",
      kind: :warning,
      duration: 0s,
    )
  }
}
