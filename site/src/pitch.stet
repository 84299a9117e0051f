// The plan that's on the screen, and the fabric that's relaxing on it.
import ./rules/fabric { Fabric }
import ./rules/hem { Tangle }
import ./rules/layouts { Layout }
import ./rules/rig { Rig }
import ./rules/verdict as verdicts

pub type Canopy = pitched(Fabric) | tangled(Tangle)

// A tent that has just been put up relaxes slowly enough to watch.
const sweeps_per_frame = 4

pub var plan = Layout.garden.plan()
pub var canopy = canopy_for(@plan.rig)

pub live verdict = if @canopy is :pitched(fabric) { verdicts.judge(fabric, @plan) } else { none }
pub live is_relaxing = @canopy is :pitched(fabric) and fabric.is_relaxing()

fn canopy_for(rig: Rig) -> Canopy {
  Canopy.pitched(Fabric(rig)) catch tangle { :tangled(tangle) }
}

task relax {
  run while @is_relaxing

  loop {
    _ = await Window.next_frame()
    if edit @canopy is :pitched(fabric) { fabric.relax(sweeps_per_frame) }
  }
}
