import test_tabs { css }
import ../rules/lawn { Slope }
import ../rules/plan { Plan }
import ../rules/rig { Rig }
import ../rules/samples { pole, round_rig, square_rig, tie, two_puddle_rig }
import ../steps { boxes_of, distance, open_with }

with test_tabs

test "the largest drip is drawn at the one low corner, and each drip has its splash" {
  rig = Rig { ties: square_rig().ties[..3] + [tie(500, 1200, 0)] }
  tab = open_with(Plan { rig })
  (drips, splashes) = (boxes_of(tab, ".drip"), boxes_of(tab, ".splashes circle"))
  largest = drips.max_by(box => box.width) else panic("there are no drips")
  expect distance(largest, 500.0, 1200.0) < 30.0 and drips.size == splashes.size
  for i, splash in splashes {
    expect distance(drips[i], splash.x + 75.0, splash.y + 75.0) < 2.0
  }
}

test "the bottom of a bowl is hatched as too low, under a puddle that fills it" {
  // The bowl's bottom is 2.41 m up, and it rises by 0.05 × r² / 4. That's 2.5 m at a radius of 2.7
  // m.
  tab = open_with(Plan { rig: round_rig(), standing_height: 250 })
  (low, puddle) = (boxes_of(tab, ".low")[0], boxes_of(tab, ".puddle")[0])
  expect distance(low, 1100.0, 750.0) < 10.0 and low.width.is_near(540.0, 60.0)
  expect distance(puddle, 1100.0, 750.0) < 50.0 and puddle.width > 1300.0
}

test "each of two puddles is drawn in its own hollow, with its overflow on the hem beside it" {
  tab = open_with(Plan { rig: two_puddle_rig(), slope: Slope { to_front: 1 } })
  (puddles, overflows) = (boxes_of(tab, ".puddle"), boxes_of(tab, ".drip.overflow"))
  [left, right] = puddles.sorted_by(box => box.x.to_int_clamped()) else panic("there should be two")
  expect 350.0 < left.x
    and left.x + left.width < 1100.0 < right.x
    and right.x + right.width < 1850.0

  // The lawn falls to the front, where the hem curves in to 1205.
  expect overflows.size == 2
  for i, box in overflows {
    expect puddles[i].x < box.x < puddles[i].x + puddles[i].width
    expect (box.y + box.height / 2.0).is_near(1225.0, 25.0)
  }

  pools = tab.bounding_boxes(css(".side-view .pool"))
  expect pools.size == 2 and not pools[0].overlaps(pools[1])
}

test "the tie-down that takes the most rain has the largest ring" {
  tab = open_with(Plan { rig: Rig { ties: square_rig().ties[..3] + [tie(500, 1200, 0)] } })
  largest = boxes_of(tab, ".spout").max_by(box => box.width) else panic("there are no rings")

  // Its radius is 48, plus the square root of most of the 1,360 cells.
  expect distance(largest, 500.0, 1200.0) < 2.0 and largest.width.is_near(168.0, 4.0)
}

test "the splash from a walled edge is cut off at the hem, and an open edge's isn't" {
  // The wall runs down the right of the tent, where the hem is between 1440 and 1500.
  tab = open_with(Plan { rig: square_rig([pole(1000, 700, 450)]), walls: [1] })
  cut = boxes_of(tab, ".splashes circle[clip-path='url(#outside-hem)']")
  whole = boxes_of(tab, ".splashes circle:not([clip-path])")
  expect cut.size > 10 and cut.all(box => box.x + 75.0 > 1435.0)
  expect whole.size > 30
    and not whole.any(box => box.x + 75.0 > 1435.0 and 215.0 < box.y + 75.0 < 1185.0)

  // What's left is the lawn with the canopy taken out of it.
  hem = tab.attribute(css(".hem"), "d") else panic("there's no hem")
  expect tab.attribute(css("#outside-hem path"), "d") == "M0 0H2200V1500H0Z{hem}"
  expect tab.attribute(css("#outside-hem path"), "clip-rule") == "evenodd"
}
