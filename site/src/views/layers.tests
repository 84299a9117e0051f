import test_tabs { css }
import ../steps { column_of, open_settled, point_at_lawn }

with test_tabs

test "the catchments draw a square for each cell that the list counts" {
  tab = open_settled()
  tab.click("Catchments")
  listed = column_of(tab, "rain", 2).map(text => text.replace(",", "").to_int() else 0)
  drawn = List.filled_by(tab.count(css(".patch")), i => {
    path = tab.attribute(css(".patch:nth-of-type({i + 1})"), "d") else ""
    path.bytes.count(byte => byte == 'M')
  })

  expect drawn.sum() == 2884 and drawn.sorted() == listed.sorted()
  expect tab.texts(css(".count")).sorted()
    == listed.filter(n => n >= 30).map(n => n.with_commas()).sorted()
}

test "the headroom's highest band is a small patch round the pole" {
  tab = open_settled()
  tab.click(css(".segmented button", text: "Headroom"))
  (band, pole) =
    (tab.bounding_box(css(".band:last-child")), tab.bounding_box(css("#pieces .pole .body")))
  expect band.overlaps(pole) and pole.width < band.width < 3.0 * pole.width
}

test "pointing at the fabric reads its headroom, and follows a raindrop" {
  tab = open_settled()
  point_at_lawn(tab, 790.0, 790.0)
  expect tab.has_text(css(".readout"), "4.6 m of headroom.")
  point_at_lawn(tab, 1500.0, 600.0)
  expect tab.has_text(css(".readout"), "Rain that lands here runs into puddle 1.")
  point_at_lawn(tab, 290.0, 270.0)
  expect tab.has_text(css(".readout"), "Rain that lands here runs off tie-down A.")
  expect tab.count(css(".raindrop")) == 1
  point_at_lawn(tab, 50.0, 50.0)
  expect tab.count(css(".raindrop")) == 0 and tab.is_visible("Lower than 2.00 m")
}
