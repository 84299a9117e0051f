import test_tabs { css }
import ../rules/layouts { Layout }
import ../rules/plan { Plan }
import ../rules/rig { Rig }
import ../rules/samples { round_rig }
import ../steps { boxes_of, column_of, distance, open_settled, open_with, point_at_lawn }

with test_tabs

test "the catchments draw a square for each cell that the list counts" {
  tab = open_settled()
  tab.click("Catchments")
  listed = column_of(tab, "rain", 2).map(text => text.replace(",", "").to_int() else 0)
  drawn = List.filled_by(tab.count(css(".patch")), i => {
    path = tab.attribute(css(".patch:nth-of-type({i + 1})"), "d") else ""
    path.bytes.count(byte => byte == 'M')
  })

  expect drawn.sum() == 2884 and drawn.sorted() == listed.sorted()
  expect tab.texts(css(".count")).sorted()
    == listed.filter(n => n >= 30).map(n => n.with_commas()).sorted()
}

test "the headroom's highest band is a small patch round the pole" {
  tab = open_settled()
  tab.click(css(".segmented button", text: "Headroom"))
  (band, pole) =
    (tab.bounding_box(css(".band:last-child")), tab.bounding_box(css("#pieces .pole .body")))
  expect band.overlaps(pole) and pole.width < band.width < 3.0 * pole.width
}

test "pointing at the fabric reads its headroom, and follows a raindrop" {
  tab = open_settled()
  point_at_lawn(tab, 790.0, 790.0)
  expect tab.has_text(css(".readout"), "4.6 m of headroom.")
  point_at_lawn(tab, 1500.0, 600.0)
  expect tab.has_text(css(".readout"), "Rain that lands here runs into puddle 1.")
  point_at_lawn(tab, 290.0, 270.0)
  expect tab.has_text(css(".readout"), "Rain that lands here runs off tie-down A.")
  expect tab.count(css(".raindrop")) == 1
  point_at_lawn(tab, 50.0, 50.0)
  expect tab.count(css(".raindrop")) == 0 and tab.is_visible("Lower than 2.00 m")
}

test "a raindrop starts under the pointer, and ends at the bottom of its puddle" {
  tab = open_with(Plan { rig: round_rig() })
  point_at_lawn(tab, 1510.0, 760.0)
  course = boxes_of(tab, ".raindrop .course")[0]
  expect distance(boxes_of(tab, ".raindrop circle")[0], 1512.5, 762.5) < 2.0
  expect course.x.is_near(1100.0, 25.0) and (course.x + course.width).is_near(1512.5, 10.0)
}

test "the headroom's bands start where the key says, and the low places are hatched there too" {
  // The bottom of this bowl is 1.93 m up, and it rises by 0.09 × r² / 4. That's 2 m at a radius of
  // 1.7 m, and 2.5 m at 5 m.
  tab = open_with(Plan { rig: Rig { ..round_rig(), tension: :slack } })
  tab.click(css(".segmented button", text: "Headroom"))
  expect boxes_of(tab, ".low")[0].width.is_near(340.0, 50.0)

  // A band's outline has a hole in it where the fabric is lower.
  outlines = List.filled_by(6, i => {
    (tab.attribute(css(".band:nth-child({i + 1})"), "d") else "").bytes.count(byte => byte == 'M')
  })

  expect outlines == [1, 1, 2, 2, 0, 0]
}

test "the two catchments that meet across the three peaks have different colors" {
  tab = open_with(Layout.peaks.plan())
  tab.click("Catchments")
  patches = List.filled_by(tab.count(css(".patch")), i => css(".patch:nth-of-type({i + 1})"))

  // These are the counts for edge B–C and for tie-down G.
  fills = patches
    .filter(
      patch => (tab.attribute(patch, "d") else "").bytes.count(byte => byte == 'M') is 247 | 349
    )
    .map(patch => tab.attribute(patch, "fill"))
  expect fills.size == 2 and fills[0] != fills[1]
}
