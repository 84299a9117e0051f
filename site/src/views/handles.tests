import json
import test_tabs { BoundingBox, BrowserTab, css, open_tab }
import ../rules/kit { Kit }
import ../rules/lawn { Spot }
import ../rules/layouts { Layout }
import ../rules/plan { Plan }
import ../rules/rig { Rig }
import ../rules/samples { pole, row_of, tie }
import ../steps { boxes_of, distance, keep_kit, open_with }

with test_tabs

// The boxes round the supports' markers, marks and heights that run off the plan.
fn cut_off(tab: BrowserTab) -> List<BoundingBox> {
  boxes_of(tab, "#pieces :is(.tie, .pole) :is(.body, text)").filter(box => {
    box.x < 0.0 or box.y < 0.0 or box.x + box.width > 2200.0 or box.y + box.height > 1500.0
  })
}

test "a tie-down at each edge of the lawn can be read whole, on the screen and on paper" {
  var plan = Layout.garden.plan()
  for (index, x, y) in [(6, 0, 1275), (3, 2200, 900), (5, 1125, 1500), (1, 1100, 0)] {
    plan.rig.ties[index].spot = Spot { x, y }
  }

  tab = open_with(plan)
  expect tab.texts(css("#tie-6 text")) == ["G", "1.00 m"] and cut_off(tab) == []
  tab.resize(700, 1000)
  tab.set_printing(true)
  expect cut_off(tab) == []
}

// The corners and the middles of the sides of a ring that's this far inside the lawn's edge.
// They're out of order, so that there's no fabric to wait for.
fn ring(inset: Int) -> List<(Int, Int)> {
  (left, top, right, bottom) = (inset, inset, 2200 - inset, 1500 - inset)
  [
    (left, top), (right, bottom), (right, top), (left, bottom),
    (1100, top), (1100, bottom), (left, 750), (right, 750),
  ]
}

test "every support's marker and height show whole, however near an edge or a corner it stands" {
  set_time_limit(3m)
  (width, is_printing) = each((1280, false), (360, false), (700, true))
  tab = open_tab("/")
  tab.resize(width, 1000)
  tab.set_printing(is_printing)
  for inset in 0..=200 by 25 {
    spots = ring(inset)
    rig = Rig {
      ties: spots.map(((x, y)) => tie(x, y, 400)),
      poles: spots.map(((x, y)) => pole(x, y, 600)),
    }

    tab.store(:local, "plan", json.encode(Plan { rig }))
    expect cut_off(tab) == []

    // A marker doesn't hide its own height, and only leaves its spot if it has to.
    (markers, heights) = (boxes_of(tab, "#pieces .body"), boxes_of(tab, "#pieces .height"))
    for i, (x, y) in spots + spots {
      expect not markers[i].overlaps(heights[i])
      expect distance(markers[i], F64(x), F64(y)) < if inset < 75 { markers[i].width } else { 1.0 }
    }
  }
}

test "the sign for no pole shows whole at any edge, and hides neither its marker nor its height" {
  set_time_limit(3m)
  tab = open_tab("/")
  tab.resize(each(1280, 360), 1000)
  keep_kit(tab, Kit { rows: [row_of(1, 100)] })
  for inset in [0, 50, 200] {
    rig = Rig { ties: ring(inset).map(((x, y)) => tie(x, y, 400)) }
    tab.store(:local, "plan", json.encode(Plan { rig }))
    (markers, heights) = (boxes_of(tab, "#pieces .body"), boxes_of(tab, "#pieces .height"))
    signs = boxes_of(tab, "#pieces .no-pole text")
    expect signs.size == 8 and cut_off(tab) == []
    for i, sign in signs {
      expect not sign.overlaps(markers[i]) and not sign.overlaps(heights[i])
    }
  }
}
