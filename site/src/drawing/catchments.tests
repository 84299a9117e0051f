import ../rules/lawn { Slope }
import ../rules/samples { settled, two_puddle_rig }

test "each patch has its own fate's count, and its label is on a cell with that fate" {
  survey = Survey.of(settled(two_puddle_rig()), Slope { to_front: 1 }) else panic("it has settled")
  patches = patches_of(survey)
  expect patches.size == survey.counts.size > 2
  for patch in patches {
    cell = survey.fabric.mesh.cell_over(patch.label_at) else panic("the label is on the fabric")
    expect survey.counts.get(patch.fate) == patch.cells and survey.fates[cell] == patch.fate
  }
}
