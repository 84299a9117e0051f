import random
import ../rules/lawn { Slope }
import ../rules/plan { Plan }
import ../rules/samples { pole, round_rig, survey_of, two_puddle_rig }

test "each patch has its own fate's count, and its label is on a cell with that fate" {
  survey = survey_of(Plan { rig: two_puddle_rig(), slope: Slope { to_front: 1 } })
  patches = patches_of(survey)
  expect patches.size == survey.counts.size > 2
  for patch in patches {
    cell = survey.fabric.mesh.cell_over(patch.label_at) else panic("the label is on the fabric")
    expect survey.counts.get(patch.fate) == patch.cells and survey.fates[cell] == patch.fate
  }
}

test "cells that touch have the same color only if their rain goes to the same place" {
  set_time_limit(2m)
  var dice = random.new(u64(each(0..24))), rig = round_rig()
  unevenness = [1, 30, 200][dice.below(3)]
  for edit tie in rig.ties { tie.height = 300 - dice.below(unevenness) }

  rig.poles = List.filled_by(dice.below(13), _ => {
    pole(600 + dice.below(1000), 250 + dice.below(1000), 280 + dice.below(120))
  })

  survey = survey_of(Plan { rig })
  hues = Map.of(patches_of(survey), patch => (patch.fate, patch.hue))
  for cell, fate in survey.fates {
    for way in survey.drainage.places[cell].ways {
      other = survey.fates.get(way.to) else continue
      expect fate == other or hues.get(fate) != hues.get(other)
    }
  }
}
