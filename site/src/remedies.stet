// The buttons that put a pitch right. Each says so if it couldn't do the whole job.
import widgets/toasts
import ./editor
import ./pitch
import ./rules/loadout
import ./rules/placing/dry_spots
import ./rules/placing/new_pole
import ./rules/refit
import ./van
import ./words

pub fn prop_up_puddle() {
  verdict = pitch.verdict else return
  if loadout.are_all_poles_in_use(pitch.plan.rig, van.rows) { return warn(words.no_spare_pole) }
  next =
    new_pole.with_prop(pitch.plan, verdict.survey, van.rows) else return warn(words.no_pole_helps)
  editor.add(:pole(pitch.plan.rig.poles.size), next)
}

pub fn find_dry_spots() {
  verdict = pitch.verdict else return
  next = dry_spots.with_dry_spots(pitch.plan, verdict.survey)
  stuck = next.stuck.map(index => next.plan.tables[index].name)
  editor.change(next.plan)
  if not stuck.is_empty() { warn(words.no_dry_spot_for(stuck)) }
}

pub fn use_my_poles() {
  editor.change(refit.with_own_poles(pitch.plan, van.rows))
  if not van.without_poles.is_empty() { warn(words.no_pole_near(van.without_poles, pitch.plan)) }
}

fn warn(message: Str) { toasts.show(message, kind: :warning) }
