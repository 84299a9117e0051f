import ./samples { settled }
import ./verdict { Verdict }

fn verdict_on(layout: Layout) -> Verdict {
  verdict.judge(settled(layout.plan().rig), layout.plan()) else panic("it has settled")
}

test "every pole of every layout holds up the fabric" {
  layout = each(Layout.all)
  fabric = settled(layout.plan().rig)
  expect layout.plan().rig.poles.all(it => fabric.contact_of(it) == :holds_fabric)
}

test "the first layout has something to put right, and the others are dry" {
  first = verdict_on(:garden)
  expect first.survey.puddles.size == 1 and first.threats.count(it => it.is_flagged()) == 2
  other = verdict_on(each(Layout.all[1..]))
  expect other.is_all_clear()
}
