import test_tabs { BoundingBox, BrowserTab, css }
import ../rules/lawn { Spot }
import ../rules/layouts { Layout }
import ../steps { boxes_of, open_with }

with test_tabs

// The boxes round the supports' markers, marks and heights that run off the plan.
fn cut_off(tab: BrowserTab) -> List<BoundingBox> {
  boxes_of(tab, "#pieces :is(.tie, .pole) :is(.body, text)").filter(box => {
    box.x < 0.0 or box.y < 0.0 or box.x + box.width > 2200.0 or box.y + box.height > 1500.0
  })
}

test "a tie-down at each edge of the lawn can be read whole, on the screen and on paper" {
  var plan = Layout.garden.plan()
  for (index, x, y) in [(6, 0, 1275), (3, 2200, 900), (5, 1125, 1500), (1, 1100, 0)] {
    plan.rig.ties[index].spot = Spot { x, y }
  }

  tab = open_with(plan)
  expect tab.texts(css("#tie-6 text")) == ["G", "1.00 m"] and cut_off(tab) == []
  tab.resize(700, 1000)
  tab.set_printing(true)
  expect cut_off(tab) == []
}
