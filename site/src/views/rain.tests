import test_tabs { BoundingBox, BrowserTab, css }
import ../rules/lawn { Point }
import ../rules/plan { Plan }
import ../rules/rig { Rig }
import ../rules/samples { round_rig, square_rig, tie }
import ../steps { open_with }

with test_tabs

// The box round each shape that's drawn, in centimeters on the lawn.
fn boxes_of(tab: BrowserTab, selector: Str) -> List<BoundingBox> {
  board = tab.bounding_box(css("#pieces"))
  scale = 2200.0 / board.width
  tab.bounding_boxes(css(selector)).map(box => BoundingBox {
    x: (box.x - board.x) * scale,
    y: (box.y - board.y) * scale,
    width: box.width * scale,
    height: box.height * scale,
  })
}

fn distance(box: BoundingBox, x: F64, y: F64) -> F64 {
  Point { x: box.x + box.width / 2.0 - x, y: box.y + box.height / 2.0 - y }.length()
}

test "the largest drip is drawn at the one low corner, and each drip has its splash" {
  rig = Rig { ties: square_rig().ties[..3] + [tie(500, 1200, 0)] }
  tab = open_with(Plan { rig })
  (drips, splashes) = (boxes_of(tab, ".drip"), boxes_of(tab, ".splashes circle"))
  largest = drips.max_by(box => box.width) else panic("there are no drips")
  expect distance(largest, 500.0, 1200.0) < 30.0 and drips.size == splashes.size
  for i, splash in splashes {
    expect distance(drips[i], splash.x + 75.0, splash.y + 75.0) < 2.0
  }
}

test "the bottom of a bowl is hatched as too low, under a puddle that fills it" {
  // The bowl's bottom is 2.41 m up, and it rises by 0.05 × r² / 4. That's 2.5 m at a radius of 2.7
  // m.
  tab = open_with(Plan { rig: round_rig(), standing_height: 250 })
  (low, puddle) = (boxes_of(tab, ".low")[0], boxes_of(tab, ".puddle")[0])
  expect distance(low, 1100.0, 750.0) < 10.0 and low.width.is_near(540.0, 60.0)
  expect distance(puddle, 1100.0, 750.0) < 50.0 and puddle.width > 1300.0
}
