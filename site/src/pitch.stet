// The plan that's on the screen, and the fabric that's relaxing on it.
import storage
import widgets/toasts
import ./editor
import ./rules/fabric { Fabric }
import ./rules/hem { Tangle }
import ./rules/layouts { Layout }
import ./rules/plan { Plan }
import ./rules/rig { Rig }
import ./rules/verdict as verdicts { Obstacle }

pub type Canopy = pitched(Fabric) | tangled(Tangle)

// A tent that has just been put up relaxes slowly enough to watch. After an edit it gets enough
// sweeps to settle most tents at once, so that the verdict follows a drag.
const sweeps_to_watch = 4
const sweeps_to_hurry = 250

live saved = storage.slot(
  "plan",
  Layout.garden.plan(),
  from_text: Plan.from_json,
  on.outside_change: editor.follow_other_tab(),
)

pub var plan = @saved.value
pub var canopy = canopy_for(@plan.rig)
var sweeps_per_frame = sweeps_to_watch

// This is tested after each event, so it covers every way that a plan can arrive or change.
tested claim every i in 1..@plan.walls.size { @plan.walls[i - 1] < @plan.walls[i] }

pub live verdict = if @canopy is :pitched(fabric) { verdicts.judge(fabric, @plan) } else { none }
pub live is_relaxing = @canopy is :pitched(fabric) and fabric.is_relaxing()

// This is none if there's a verdict, or may yet be one.
pub live obstacle: Obstacle? = match @canopy {
  :tangled(tangle) => :tangled(tangle)
  :pitched(_) if @is_relaxing or @verdict is not none => none
  :pitched(_) => :never_settled
}

pub fn show(take next: Plan) {
  if next.rig != @plan.rig {
    @canopy = canopy_for(next.rig)
    @sweeps_per_frame = sweeps_to_hurry
    relax_for_a_frame()
  }

  @plan = next
}

// Shows another tent altogether, from before its fabric has relaxed.
pub fn put_up(take next: Plan) {
  @canopy = canopy_for(next.rig)
  @sweeps_per_frame = sweeps_to_watch
  @plan = next
}

pub fn save() { @saved.set(@plan) }

pub fn show_saved() { show(@saved.value) }

fn canopy_for(rig: Rig) -> Canopy {
  Canopy.pitched(Fabric(rig)) catch tangle { :tangled(tangle) }
}

fn relax_for_a_frame() {
  sweeps = @sweeps_per_frame
  if edit @canopy is :pitched(fabric) { fabric.relax(sweeps) }
}

task report_unreadable_plan {
  if @saved.is_unreadable {
    toasts.show(
      "The plan that was kept in this browser couldn't be read, so this is a sample.",
      kind: :warning,
      duration: 0s,
    )
  }
}

task relax {
  run while @is_relaxing

  loop {
    _ = await Window.next_frame()
    relax_for_a_frame()
  }
}
